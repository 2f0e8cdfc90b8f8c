import ./helpers { league_of }

test "a cycle of six teams, worked by hand" {
  expect teams(league_of(5), RoundPair { first: 0, second: 1 }) == [5, 0, 2, 3, 4, 1]
  expect teams(league_of(5), RoundPair { first: 1, second: 0 }) == [5, 1, 4, 3, 2, 0]
}

test "the largest league's cycle has every team" {
  order = teams(league_of(65_521), RoundPair { first: 65_520, second: 17 })
  expect order.sorted() == List.filled_by(65_522, team => Team(team))
}
