import ./helpers { league_of, small_primes }

test "only an odd prime makes a league" {
  accepted = List.filled_by(40, i => i - 5).filter(n => League.of(n) is not none)
  expect accepted == [3, 5, 7, 11, 13, 17, 19, 23, 29, 31]
  expect League.of(65_521) is not none
  expect League.of(65_537) is none
}

test "a round of six teams, worked by hand" {
  league = league_of(5)
  expect List.filled_by(6, team => Int(league.opponent(team, 1))) == [2, 5, 0, 4, 3, 1]
}

// The circle method as it's done on paper: fold the row in half, and then turn it by one place.
test "the fixtures follow the circle method" {
  league = league_of(each(small_primes))
  var row = List.filled_by(league.prime, team => team)
  for round in 0..league.round_count() {
    expect league.opponent(league.first_guest(), round) == row[0]
    for place in 1..row.size {
      expect league.opponent(row[place], round) == row[row.size - place]
    }

    row.push(row.remove(0))
  }
}
