// Any two rounds form a single cycle through every team. This is what the prime is for.
part proofs/cycle

import ./league { League, Round, Team, is_odd_prime }

// Two different rounds, whose matches alternate around their cycle.
pub data RoundPair { first: Round, second: Round } where first != second

pub fn RoundPair.is_in(self, league: League) -> Bool {
  @first < league.round_count() and @second < league.round_count()
}

// The round in which the team at this place in the cycle meets the next one.
pub fn RoundPair.after(self, place: Int) -> Round {
  if place % 2 == 0 { @first } else { @second }
}

// Lists the teams in the order of the cycle, starting from the first guest.
pub fn teams(league: League, rounds: RoundPair) -> List<Team> {
  require rounds.is_in(league)
  claim is_cycle(league, rounds, result)

  spec prime = league.prime
  var order: List<Team> = [league.first_guest(), rounds.first]
  for place in 1..league.prime {
    invariant order.size == place + 1 and order[0] == prime
    invariant every at in 1..=place { order[at] == team_at(prime, rounds, at) }
    invariant every at in 0..place {
      league.opponent(order[at], rounds.after(at)) == order[at + 1]
    }

    proof formula_follows_fixtures(league, rounds, place)
    order.push(league.opponent(order[place], rounds.after(place)))
  }

  proof formula_visits_everyone(league, rounds, order)
  order
}

// Every team is listed once, each meets the next, and the last meets the first.
pub spec fn is_cycle(league: League, rounds: RoundPair, order: [Team]) -> Bool {
  order.size == league.team_count()
    and order[0] == league.first_guest()
    and (every team in order { team < league.team_count() })
    and order.all_distinct(team => team)
    and (every team in 0..league.team_count() { order.has(team) })
    and (every at in 0..league.prime {
      league.opponent(order[at], rounds.after(at)) == order[at + 1]
    })
    and league.opponent(order[league.prime], rounds.second) == order[0]
}
