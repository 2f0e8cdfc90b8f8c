import ./helpers { league_of, small_primes }

fn pairs(steps: List<Step>?) -> List<(Int, Int)> {
  (steps else panic("no plan")).map(step => (Int(step.team), Int(step.round)))
}

test "zigzags through six teams, worked by hand" {
  league = league_of(5)

  // The cycle is 5 0 2 3 4 1, where 4 is the second guest.
  expect pairs(plan(league, [0, 1])) == [(1, 1), (3, 0), (2, 1), (0, 0)]

  // The guests meet in round 4, so there's only one arm: 5 0 3 2 1 4.
  expect pairs(plan(league, [0, 4])) == [(1, 4), (2, 0), (3, 4), (0, 0)]
}

test "each lost block takes one step" {
  league = league_of(each(small_primes))
  expect pairs(plan(league, [])) == []
  for first in 0..league.round_count() {
    expect pairs(plan(league, [first])).size == league.member_count() / 2
    for second in first + 1..league.round_count() {
      expect pairs(plan(league, [first, second])).size == league.member_count()
    }
  }
}

expect plan(league_of(7), [0, 3, 6]) is none
