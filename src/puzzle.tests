import random
import ./helpers { league_of }
import ./records

fn wrecked(prime: Int, smashed: [Int]) -> DiskArray {
  var array = DiskArray(league_of(prime), records.ledger(500))
  for round in smashed { array.smash(round) }
  array
}

test "each kind of answer" {
  // The cycle is Y A C D Z B, and the Badgers lose only their parity.
  var array = wrecked(5, [0, 1])
  expect judge(array, each("d", "D", "dingoes")) == :right(Step { team: 3, round: 0 })
  expect judge(array, "C")
    == :miss("The Cobras lack both C-D and A-C, and one XOR can't restore two.")
  expect judge(array, "Z") == :miss("The Zebras are guests, and have no parity to work from.")
  expect judge(array, each("E", "Ding", "é")) == :unknown_team

  array.restore(Step { team: 3, round: 0 })
  expect judge(array, "D") == :miss("The Dingoes lack nothing.")
  expect judge(array, "C") == :right(Step { team: 2, round: 1 })
}

test "no run of guesses and hints leads to a dead end or a wrong byte" (seed: u64) {
  var rng = random.new(seed)
  prime = each(3, 5, 7, 11)
  var array = wrecked(prime, [rng.below(prime), rng.below(prime)])
  plan = array.plan()
  while next_step(array, plan) is some(hint) {
    guess = teams.initial(array.league, rng.below(prime + 1))
    if judge(array, guess) is :right(step) {
      array.restore(step)
    } else if rng.below(4) == 0 {
      array.restore(hint)
    }
  }

  audit = array.audit(records.ledger(500)) else panic("a block is still lost")
  expect audit.is_as_written and audit.parity_agrees
}
