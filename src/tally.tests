import ./helpers { league_of, noise }

test "a disk's blocks count for their own two teams, and no others" {
  league = league_of(each(3, 5, 7, 23))
  round = each(0..league.round_count())
  width = each(1, 31, 64, 200)
  first = layout.first_data_slot(league, round)
  blocks = noise((layout.slots_per_disk(league) - first) * width)

  var expected = List.filled(league.member_count() * width, u8(0))
  for i, block in blocks.chunks(width).list() {
    team = layout.team_in(league, round, first + i)
    expected.chunk(team, width).copy_from(block)
    expected.chunk(league.opponent(team, round), width).copy_from(block)
  }

  var tally = Tally(league, width)
  tally.add_data(round, blocks)
  expect tally.into_sums() == expected
}
