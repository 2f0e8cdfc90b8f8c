// Reads the player's choice of disks, from the command line or a prompt.
import ./league { League, Round }

pub type BadChoice = nothing | no_such_disk(Int) | repeated(Int)

BadChoice is Shown {
  fn text(self) -> LogLine {
    match self {
      :nothing => "name at least one disk"
      :no_such_disk(count) => "the disks are numbered from 1 to {count}"
      :repeated(number) => "disk {number} can only be smashed once"
    }
  }
}

// Whether a word is the number of one of the league's disks.
spec fn is_disk(league: League, word: Text) -> Bool {
  parsed_int(word) is some(number) and 1 <= number <= league.round_count()
}

// Whether these are the rounds of just the disks that the words name.
pub spec fn names(words: [Text], rounds: [Round]) -> Bool {
  every round: Round {
    rounds.has(round) == any word in words { parsed_int(word) == round + 1 }
  }
}

// Returns the disks' rounds, in order.
pub fn disks(league: League, words: [Text]) -> List<Round> fails BadChoice {
  claim succeeds
    == (words.size > 0
      and (every word in words { is_disk(league, word) })
      and words.all_distinct(word => parsed_int(word)))
  claim if succeeds {
    result.size == words.size and league.are_rounds_in_order(result)
  }

  claim if succeeds { names(words, result) }

  // A refusal gives a true reason.
  claim if fails :nothing { words.size == 0 }
  claim if fails :no_such_disk(count) {
    count == league.round_count() and any word in words { not is_disk(league, word) }
  }

  claim if fails :repeated(number) {
    any i in 0..words.size {
      any j in 0..i {
        parsed_int(words[i]) == number and parsed_int(words[j]) == number
      }
    }
  }

  if words.is_empty() { fail :nothing }
  var rounds = List<Round>()
  for done, word in words {
    invariant rounds.size == done and rounds.all_distinct(round => round)
    invariant every i in 0..done {
      is_disk(league, words[i]) and parsed_int(words[i]) == rounds[i] + 1
    }

    number = word.to_int() else fail :no_such_disk(league.round_count())
    if not (1 <= number <= league.round_count()) { fail :no_such_disk(league.round_count()) }
    if rounds.has(number - 1) { fail :repeated(number) }
    rounds.push(number - 1)
  }

  rounds.sorted()
}
