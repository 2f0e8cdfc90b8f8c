// Words that the commands share. People count disks from 1.
import ./league { Round }

pub fn disk_number(round: Round) -> Int { round + 1 }

// As in "disk 2", or "disks 2, 4 and 5".
pub fn disks(rounds: [Round]) -> Text {
  noun = if rounds.size == 1 { "disk" } else { "disks" }
  "{noun} {series(rounds.map(round => "{disk_number(round)}"))}"
}

// As in "a, b and c".
pub fn series(items: [Text]) -> Text {
  if items.size < 2 { return items.join("") }
  "{items[..items.size - 1].join(", ")} and {items[items.size - 1]}"
}

pub fn unrecoverable(lost: [Round]) -> Text { unrecoverable_clauses(lost).join(" ") }

pub fn unrecoverable_clauses(lost: [Round]) -> List<Text> {
  ["Unrecoverable: {disks(lost)} are lost,", "and parity can only make up for two."]
}

expect disks([1]) == "disk 2"
expect disks([1, 4]) == "disks 2 and 5"
expect disks([0, 1, 4]) == "disks 1, 2 and 5"
