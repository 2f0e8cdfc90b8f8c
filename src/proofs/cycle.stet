// Why the cycle can't close early. If the two rounds are d apart, the walk stands 0, 2d, -2d, 4d,
// -4d… places around the circle from where it began. A prime divides no product of smaller
// numbers, so the first p of those places are all different.
part of cycle

// How many times d the walk is from its start.
spec fn swing(place: Int) -> Int {
  if place % 2 == 0 { place } else { 1 - place }
}

spec fn unwound(rounds: RoundPair, place: Int) -> Int {
  rounds.first + swing(place) * (rounds.second - rounds.first)
}

spec fn team_at(prime: Int, rounds: RoundPair, place: Int) -> Int {
  if prime > 0 { unwound(rounds, place).floor_mod(prime) } else { 0 }
}

// Euclid's lemma. The remainder of the prime by x would be a smaller counterexample than x.
proof fn no_zero_divisors(prime: Int, x: Int, y: Int, quotient: Int) {
  require is_odd_prime(prime), 0 < x < prime, 0 < y < prime
  claim x * y != quotient * prime
  decreases x

  if x > 1 {
    // This is the one place that needs the number to be prime.
    prove prime % x != 0
    no_zero_divisors(prime, prime % x, y, y - prime / x * quotient)
  }
}

proof fn no_signed_zero_divisors(prime: Int, x: Int, y: Int, quotient: Int) {
  require is_odd_prime(prime), x != 0, y != 0, -prime < x < prime, -prime < y < prime
  claim 2 * x * y != quotient * prime

  // The prime is odd, so it's the quotient that would have to be even.
  prove quotient * prime == 2 * (quotient * (prime / 2)) + quotient

  if quotient % 2 == 0 {
    no_zero_divisors(
      prime,
      x.abs(),
      y.abs(),
      if (x > 0) == (y > 0) { quotient / 2 } else { -quotient / 2 },
    )
  }
}

proof fn places_differ(prime: Int, rounds: RoundPair, i: Int, j: Int) {
  require is_odd_prime(prime), rounds.first < prime, rounds.second < prime
  require 1 <= i <= prime, 1 <= j <= prime, i != j
  claim team_at(prime, rounds, i) != team_at(prime, rounds, j)

  half = (swing(i) - swing(j)) / 2
  laps = unwound(rounds, i).floor_div(prime) - unwound(rounds, j).floor_div(prime)
  no_signed_zero_divisors(prime, half, rounds.second - rounds.first, laps)
}

proof fn remainder_is(n: Int, prime: Int, laps: Int, remainder: Int) {
  require 0 <= remainder < prime, n == laps * prime + remainder
  claim n.floor_mod(prime) == remainder
}

// The walk ends beside the first guest.
proof fn formula_ends(league: League, rounds: RoundPair) {
  require rounds.is_in(league)
  claim team_at(league.prime, rounds, league.prime) == rounds.second

  remainder_is(
    unwound(rounds, league.prime),
    league.prime,
    rounds.first - rounds.second,
    rounds.second,
  )
}

proof fn formula_follows_fixtures(league: League, rounds: RoundPair, place: Int) {
  require rounds.is_in(league), 1 <= place < league.prime
  claim league.opponent(team_at(league.prime, rounds, place), rounds.after(place))
    == team_at(league.prime, rounds, place + 1)

  prime = league.prime
  team = team_at(prime, rounds, place)
  round = rounds.after(place)
  formula_ends(league, rounds)
  places_differ(prime, rounds, place, prime)
  if place > 1 { places_differ(prime, rounds, place, 1) }
  prove team != round

  // Each match mirrors the walk across its round's team.
  prove unwound(rounds, place + 1) == 2 * round - unwound(rounds, place)
  laps = unwound(rounds, place).floor_div(prime)
  wrap = if 2 * round < team { -1 } else if 2 * round - team >= prime { 1 } else { 0 }
  remainder_is(unwound(rounds, place + 1), prime, wrap - laps, league.opponent(team, round))
}

proof fn formula_visits_everyone(league: League, rounds: RoundPair, order: [Team]) {
  require rounds.is_in(league), order.size == league.prime + 1, order[0] == league.prime
  require every at in 1..=league.prime { order[at] == team_at(league.prime, rounds, at) }
  claim order.all_distinct(team => team)
  claim every team in order { team < league.team_count() }
  claim every team in 0..league.team_count() { order.has(team) }
  claim order[league.prime] == rounds.second

  formula_ends(league, rounds)
  prove every i in 1..order.size {
    every j in 1..i { order[i] != order[j] }
  } by {
    places_differ(league.prime, rounds, i, j)
  }

  pigeonhole_in_range(order, team => team, 0, league.team_count())
}
