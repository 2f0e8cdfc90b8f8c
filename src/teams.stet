// The names of the teams in a league that's small enough to draw. Each has its own initial.
import ./league { League, Round, Team }

const member_names: List<Str> = [
  "Alpacas", "Badgers", "Cobras", "Dingoes", "Eagles", "Foxes", "Geckos", "Herons", "Ibises",
  "Jackals",
]

pub fn can_name(league: League) -> Bool { league.member_count() <= member_names.size }

pub fn name(league: League, team: Team) -> Str {
  if team == league.first_guest() { return "Yetis" }
  if team == league.second_guest() { return "Zebras" }
  member_names[team]
}

pub fn initial(league: League, team: Team) -> Str { name(league, team)[..1] }

// As in "A-C". A match has the same label from either side.
pub fn match_label(league: League, team: Team, round: Round) -> Text {
  initials = [initial(league, team), initial(league, league.opponent(team, round))]
  initials.sorted().join("-")
}

pub spec fn is_called(league: League, team: Team, word: Str) -> Bool {
  word.equals_no_case_ascii(name(league, team)) or word.equals_no_case_ascii(initial(league, team))
}

// Finds a team by its name or its initial, in either case.
pub fn find(league: League, word: Str) -> Team? {
  claim if result is some(team) { team < league.team_count() and is_called(league, team, word) }
  claim if result is none {
    every team in 0..league.team_count() { not is_called(league, team, word) }
  }

  for team in 0..league.team_count() {
    if word.equals_no_case_ascii(name(league, team))
        or word.equals_no_case_ascii(initial(league, team)) {
      return team
    }
  }

  none
}
