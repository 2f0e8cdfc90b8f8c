// A round robin, scheduled by the circle method.
//
// With a prime p, teams 0 to p - 1 stand on a circle, and team p is at its hub. In round r, the hub
// meets team r, and the others pair off with their mirror images across the line from the hub to r.
// The hub is the first guest, and the last team on the circle is the second. The rest are members.

// An array has about p² / 2 blocks, which is over two billion at this limit.
pub const max_prime = 65_535

pub type Team = Int where 0 <= it <= max_prime
pub type Round = Int where 0 <= it < max_prime

pub type League { pub readonly prime: Int } where 3 <= prime <= max_prime
  claim is_odd_prime(@prime)

pub spec fn is_odd_prime(n: Int) -> Bool {
  n >= 3 and n % 2 == 1 and every divisor in 2..n { n % divisor != 0 }
}

pub fn League.of(prime: Int) -> League? {
  claim (result is not none) == (prime <= max_prime and is_odd_prime(prime))
  claim if result is some(league) { league.prime == prime }

  if prime < 3 or prime > max_prime { return none }
  for divisor in 2..prime {
    if prime % divisor == 0 { return none }
  }

  League { prime }
}

pub fn League.round_count(self) -> Int { @prime }
pub fn League.team_count(self) -> Int { @prime + 1 }
pub fn League.member_count(self) -> Int { @prime - 1 }
pub fn League.first_guest(self) -> Team { @prime }
pub fn League.second_guest(self) -> Team { @prime - 1 }
pub fn League.is_member(self, team: Team) -> Bool { team < @member_count() }
pub fn League.rounds(self) -> List<Round> { List.filled_by(@round_count(), round => Round(round)) }

// Whether these are some of the league's rounds, in order and with none repeated.
pub spec fn League.are_rounds_in_order(self, rounds: [Round]) -> Bool {
  (every round in rounds { round < @prime })
    and every i in 1..rounds.size { rounds[i - 1] < rounds[i] }
}

pub fn League.opponent(self, team: Team, round: Round) -> Team {
  require team <= @prime, round < @prime
  claim result <= @prime and result != team

  if team == @first_guest() { return round }
  if team == round { return @first_guest() }
  mirrored = 2 * round - team
  if mirrored < 0 {
    mirrored + @prime
  } else if mirrored >= @prime {
    mirrored - @prime
  } else {
    mirrored
  }
}

// A member has a block in every round but the one where it meets the second guest. That's its
// parity where it meets the first guest, and otherwise data that it shares with its opponent.
pub fn League.has_block(self, team: Team, round: Round) -> Bool {
  require round < @prime

  @is_member(team) and @opponent(team, round) != @second_guest()
}

pub fn League.parity_round(self, team: Team) -> Round {
  require @is_member(team)
  claim result < @prime and @opponent(team, result) == @first_guest()

  team
}

// In each round, the teams pair off.
pub proof fn opponents_agree(league: League, team: Team, round: Round) {
  require team <= league.prime, round < league.prime
  claim league.opponent(league.opponent(team, round), round) == team
}

// Any two teams meet in exactly one round.
pub proof fn teams_meet_once(league: League, a: Team, b: Team) {
  require a < b <= league.prime
  claim 0 <= meeting(league.prime, a, b) < league.prime
  claim every round in 0..league.prime {
    (league.opponent(a, round) == b) == (round == meeting(league.prime, a, b))
  }
}

// The round in which a meets b, which is halfway between them on the circle.
pub spec fn meeting(prime: Int, a: Int, b: Int) -> Int {
  if b == prime { return a }
  if (a + b) % 2 == 0 { return (a + b) / 2 }
  if a + b < prime { (a + b + prime) / 2 } else { (a + b - prime) / 2 }
}
