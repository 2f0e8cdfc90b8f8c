// Why following a plan brings back what was written. Until a member has all of its blocks, its
// running sum is the XOR of those that it has.
part of stripe

// Whether a team still lacks its block in a round, after the first `done` steps.
spec fn is_pending(
  league: League,
  lost: [Round],
  plan: [Step],
  done: Int,
  team: Team,
  round: Int,
) -> Bool {
  0 <= round < league.round_count()
    and lost.has(round)
    and not zigzag.is_whole(league, plan, done, team, round)
}

spec fn pending(league: League, lost: [Round], plan: [Step], done: Int, team: Team) -> [Int] {
  opaque

  claim every round in 0..league.round_count() {
    result.has(round) == is_pending(league, lost, plan, done, team, round)
  }

  range_list(0, league.round_count())
    .filter(round => is_pending(league, lost, plan, done, team, round))
}

spec fn Stripe.is_on_course(
  self,
  written: [u8],
  bytes: [u8],
  sums: [u8],
  lost: [Round],
  plan: [Step],
  done: Int,
  team: Team,
  i: Int,
) -> Bool {
  opaque
  every round in 0..@league.round_count() {
    if is_pending(@league, lost, plan, done, team, round) {
      byte_in(sums, @width, team, i) == @xor_of(
        written,
        team,
        i,
        pending(@league, lost, plan, done, team),
        @league.round_count(),
      )
    } else {
      @byte_of(bytes, team, round, i) == @byte_of(written, team, round, i)
    }
  }
}

spec fn Stripe.could_have_been(self, written: [u8], smashed: [u8], lost: [Round]) -> Bool {
  opaque
  written.size == @size() and @has_right_parity(written) and @agree_outside(written, smashed, lost)
}

spec fn Stripe.is_rebuilding(
  self,
  smashed: [u8],
  bytes: [u8],
  sums: [u8],
  lost: [Round],
  plan: [Step],
  done: Int,
) -> Bool {
  every written: List<u8> {
    if @could_have_been(written, smashed, lost) {
      every team in 0..@league.member_count() {
        every i in 0..@width {
          @is_on_course(written, bytes, sums, lost, plan, done, team, i)
        }
      }
    }
  }
}

proof fn starts_on_course(
  stripe: Stripe,
  written: [u8],
  bytes: [u8],
  sums: [u8],
  lost: [Round],
  plan: [Step],
  team: Team,
  i: Int,
) {
  spec league = stripe.league

  require stripe.could_have_been(written, bytes, lost),
    league.is_member(team),
    0 <= i < stripe.width
  require byte_in(sums, stripe.width, team, i)
    == stripe.xor_of(bytes, team, i, lost, league.round_count())

  claim stripe.is_on_course(written, bytes, sums, lost, plan, 0, team, i)

  same_xor(
    stripe,
    bytes,
    written,
    team,
    i,
    lost,
    pending(league, lost, plan, 0, team),
    league.round_count(),
  )
}

proof fn starts_rebuilding(stripe: Stripe, bytes: [u8], sums: [u8], lost: [Round], plan: [Step]) {
  spec members = stripe.league.member_count()

  require every team in 0..members {
    every i in 0..stripe.width {
      byte_in(sums, stripe.width, team, i)
        == stripe.xor_of(bytes, team, i, lost, stripe.league.round_count())
    }
  }

  claim stripe.is_rebuilding(bytes, bytes, sums, lost, plan, 0)

  prove every written: List<u8> {
    if stripe.could_have_been(written, bytes, lost) {
      every team in 0..members {
        every i in 0..stripe.width {
          stripe.is_on_course(written, bytes, sums, lost, plan, 0, team, i)
        }
      }
    }
  } by {
    prove every team in 0..members {
      every i in 0..stripe.width {
        stripe.is_on_course(written, bytes, sums, lost, plan, 0, team, i)
      }
    } by {
      starts_on_course(stripe, written, bytes, sums, lost, plan, team, i)
    }
  }
}

// The step's block was set to its team's sum, which was then added to the opponent's.
spec fn Stripe.took_step(
  self,
  step: Step,
  before: [u8],
  after: [u8],
  sums_before: [u8],
  sums_after: [u8],
  team: Team,
  i: Int,
) -> Bool {
  opaque
  if step.round >= @league.round_count() or not @league.is_member(step.team) { return false }
  opponent = @league.opponent(step.team, step.round)
  sum = byte_in(sums_before, @width, step.team, i)
  byte_in(sums_after, @width, team, i)
      == byte_in(sums_before, @width, team, i) ^ (if team == opponent { sum } else { 0 })
    and every round in 0..@league.round_count() {
      @byte_of(after, team, round, i)
        == if round == step.round and (team == step.team or team == opponent) {
          sum
        } else {
          @byte_of(before, team, round, i)
        }
    }
}

// A step brings back its own match, and no other.
proof fn one_less_pending(
  league: League,
  lost: [Round],
  plan: [Step],
  done: Int,
  team: Team,
  round: Round,
) {
  require zigzag.is_rescue(league, lost, plan),
    0 <= done < plan.size,
    league.is_member(team),
    round < league.round_count()

  spec step = plan[done]
  spec is_its_match =
    round == step.round and (team == step.team or team == league.opponent(step.team, round))
  claim is_pending(league, lost, plan, done + 1, team, round)
    == (is_pending(league, lost, plan, done, team, round) and not is_its_match)
  claim if is_its_match { is_pending(league, lost, plan, done, team, round) }
  claim if team == step.team {
    is_pending(league, lost, plan, done, team, round) == (round == step.round)
  }
}

// A member's blocks XOR to zero, so the sum of all but one is that one.
pub proof fn others_give_block(
  stripe: Stripe,
  written: [u8],
  team: Team,
  round: Round,
  i: Int,
  left_out: [Int],
) {
  spec rounds = stripe.league.round_count()

  require stripe.has_right_parity(written),
    stripe.league.is_member(team),
    round < rounds,
    0 <= i < stripe.width
  require every other in 0..rounds { left_out.has(other) == (other == round) }

  claim stripe.xor_of(written, team, i, left_out, rounds) == stripe.byte_of(written, team, round, i)

  parity_cancels(stripe, written)
  leave_out(stripe, written, team, i, [], left_out, round, rounds)
}

proof fn stays_on_course(
  stripe: Stripe,
  written: [u8],
  before: [u8],
  after: [u8],
  sums_before: [u8],
  sums_after: [u8],
  lost: [Round],
  plan: [Step],
  done: Int,
  team: Team,
  i: Int,
) {
  spec league = stripe.league

  require zigzag.is_rescue(league, lost, plan), 0 <= done < plan.size
  require stripe.has_right_parity(written), league.is_member(team), 0 <= i < stripe.width

  spec step = plan[done]

  require stripe.is_on_course(written, before, sums_before, lost, plan, done, team, i)
  require stripe.is_on_course(written, before, sums_before, lost, plan, done, step.team, i)
  require stripe.took_step(step, before, after, sums_before, sums_after, team, i)

  claim stripe.is_on_course(written, after, sums_after, lost, plan, done + 1, team, i)

  rounds = league.round_count()
  opponent = league.opponent(step.team, step.round)
  was = pending(league, lost, plan, done, team)
  now = pending(league, lost, plan, done + 1, team)

  others_give_block(
    stripe,
    written,
    step.team,
    step.round,
    i,
    pending(league, lost, plan, done, step.team),
  )
  prove every round in 0..rounds {
    is_pending(league, lost, plan, done + 1, team, round)
      == (is_pending(league, lost, plan, done, team, round)
        and not (round == step.round and (team == step.team or team == opponent)))
  }

  if team == opponent {
    one_less_pending(league, lost, plan, done, team, step.round)
    prove stripe.byte_of(written, team, step.round, i)
      == stripe.byte_of(written, step.team, step.round, i)
    leave_out(stripe, written, team, i, now, was, step.round, rounds)
  } else {
    if team != step.team {
      same_xor(stripe, written, written, team, i, was, now, rounds)
    }
  }
}

proof fn keeps_rebuilding(
  stripe: Stripe,
  smashed: [u8],
  before: [u8],
  after: [u8],
  sums_before: [u8],
  sums_after: [u8],
  lost: [Round],
  plan: [Step],
  done: Int,
) {
  require zigzag.is_rescue(stripe.league, lost, plan), 0 <= done < plan.size
  require stripe.is_rebuilding(smashed, before, sums_before, lost, plan, done)
  require every team in 0..stripe.league.member_count() {
    every i in 0..stripe.width {
      stripe.took_step(plan[done], before, after, sums_before, sums_after, team, i)
    }
  }

  claim stripe.is_rebuilding(smashed, after, sums_after, lost, plan, done + 1)

  prove every written: List<u8> {
    if stripe.could_have_been(written, smashed, lost) {
      every team in 0..stripe.league.member_count() {
        every i in 0..stripe.width {
          stripe.is_on_course(written, after, sums_after, lost, plan, done + 1, team, i)
        }
      }
    }
  } by {
    prove every team in 0..stripe.league.member_count() {
      every i in 0..stripe.width {
        stripe.is_on_course(written, after, sums_after, lost, plan, done + 1, team, i)
      }
    } by {
      stays_on_course(
        stripe, written, before, after, sums_before, sums_after, lost, plan, done, team, i,
      )
    }
  }
}

// Every byte of a stripe is in some member's block.
proof fn byte_has_a_team(stripe: Stripe, a: [u8], b: [u8], at: Int) {
  spec league = stripe.league

  require a.size == stripe.size(), b.size == a.size, 0 <= at < a.size
  require every team in 0..league.member_count() {
    every round in 0..league.round_count() {
      every i in 0..stripe.width {
        stripe.byte_of(a, team, round, i) == stripe.byte_of(b, team, round, i)
      }
    }
  }

  claim a[at] == b[at]

  slots = layout.slots_per_disk(league)
  (block, i) = (at / stripe.width, at % stripe.width)
  (round, slot) = (block / slots, block % slots)
  team = layout.team_in(league, round, slot)
  prove stripe.byte_of(a, team, round, i) == stripe.cell(a, round, slot, i)
  prove stripe.byte_of(b, team, round, i) == stripe.cell(b, round, slot, i)
}

proof fn course_ends(
  stripe: Stripe,
  written: [u8],
  bytes: [u8],
  sums: [u8],
  lost: [Round],
  plan: [Step],
) {
  spec league = stripe.league

  require zigzag.is_rescue(league, lost, plan),
    bytes.size == stripe.size(),
    written.size == bytes.size
  require every team in 0..league.member_count() {
    every i in 0..stripe.width {
      stripe.is_on_course(written, bytes, sums, lost, plan, plan.size, team, i)
    }
  }

  claim bytes == written

  prove every at in 0..bytes.size { bytes[at] == written[at] } by {
    byte_has_a_team(stripe, bytes, written, at)
  }
}

proof fn ends_rebuilt(
  stripe: Stripe,
  smashed: [u8],
  bytes: [u8],
  sums: [u8],
  lost: [Round],
  plan: [Step],
) {
  require zigzag.is_rescue(stripe.league, lost, plan), bytes.size == stripe.size()
  require stripe.is_rebuilding(smashed, bytes, sums, lost, plan, plan.size)
  claim stripe.is_rebuilt(smashed, bytes, lost)

  prove every written: List<u8> {
    if stripe.could_have_been(written, smashed, lost) { bytes == written }
  } by {
    course_ends(stripe, written, bytes, sums, lost, plan)
  }
}

pub proof fn same_cells(stripe: Stripe, a: [u8], b: [u8]) {
  require a.size == stripe.size(), b.size == a.size, stripe.agree_outside(a, b, [])
  claim a == b

  prove every at in 0..a.size { a[at] == b[at] } by { byte_has_a_team(stripe, a, b, at) }
}
