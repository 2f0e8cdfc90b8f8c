import ./helpers { league_of }

test "the disks of six teams, worked by hand" {
  league = league_of(5)
  matches = List.filled_by(
    5,
    round => List
      .filled_by(slots_per_disk(league), slot => {
        team = team_in(league, round, slot)
        "{team}-{league.opponent(team, round)}"
      })
      .join(" "),
  )

  expect matches == ["0-5 2-3", "1-5 0-2", "2-5 1-3", "3-5 0-1", "0-3 1-2"]
  expect data_block_count(league) == 6
}
