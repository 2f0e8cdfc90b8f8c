// Reads the player's choice of disks, from the command line or a prompt.
import ./league { League, Round }

pub type BadChoice = nothing | no_such_disk(Int) | repeated(Int)

BadChoice is Shown {
  fn text(self) -> LogLine {
    match self {
      :nothing => "name at least one disk"
      :no_such_disk(count) => "the disks are numbered from 1 to {count}"
      :repeated(number) => "disk {number} can only be smashed once"
    }
  }
}

// Returns the disks' rounds, in order.
pub fn disks(league: League, words: [Text]) -> List<Round> fails BadChoice {
  if words.is_empty() { fail :nothing }
  var rounds = List<Round>()
  for word in words {
    number = word.to_int() else fail :no_such_disk(league.round_count())
    if not (1 <= number <= league.round_count()) { fail :no_such_disk(league.round_count()) }
    if rounds.has(number - 1) { fail :repeated(number) }
    rounds.push(number - 1)
  }

  rounds.sorted()
}
