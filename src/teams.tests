import ./helpers { league_of }

test "each team is found by its own name and initial, in either case" {
  league = league_of(each(3, 5, 7, 11))
  for team in 0..league.team_count() {
    for word in [name(league, team), initial(league, team)] {
      expect find(league, word.lower_ascii()) == team and find(league, word.upper_ascii()) == team
    }
  }
}
