// Why the two arms of the zigzag restore everything. `start` is the second guest's place in the
// cycle.
part of zigzag

spec fn step_at(rounds: RoundPair, order: [Team], start: Int, at: Int) -> Step {
  onward = start + 1 + at
  backward = order.size - 2 - at
  if 0 <= onward < order.size {
    return Step { team: order[onward], round: rounds.after(onward % 2) }
  }

  if 1 <= backward < order.size {
    return Step { team: order[backward], round: rounds.after((backward - 1) % 2) }
  }

  Step { team: 0, round: 0 }
}

spec fn are_arms(
  league: League,
  rounds: RoundPair,
  order: [Team],
  start: Int,
  steps: [Step],
) -> Bool {
  rounds.is_in(league)
    and cycle.is_cycle(league, rounds, order)
    and 1 <= start < order.size
    and order[start] == league.second_guest()
    and steps.size == league.member_count()
    and every at in 0..steps.size { steps[at] == step_at(rounds, order, start, at) }
}

// The step that the member at this place takes.
spec fn turn_of(prime: Int, start: Int, place: Int) -> Int {
  if place > start { place - start - 1 } else { prime - 1 - place }
}

// A member's block on the side nearer the start is back before its turn, and the other one after
// it.
proof fn member_takes_turn(
  league: League,
  rounds: RoundPair,
  order: [Team],
  start: Int,
  steps: [Step],
  place: Int,
) {
  require are_arms(league, rounds, order, start, steps), 1 <= place < order.size, place != start

  spec turn = turn_of(league.prime, start, place)
  spec near = rounds.after(if place > start { place - 1 } else { place })
  spec far = rounds.after(if place > start { place } else { place - 1 })
  claim steps[turn] == Step { team: order[place], round: far }
  claim league.has_block(order[place], far)
  claim is_whole(league, steps, turn, order[place], near)
  claim is_whole(league, steps, steps.size, order[place], rounds.first)
  claim is_whole(league, steps, steps.size, order[place], rounds.second)

  prove league.opponent(order[place - 1], rounds.after(place - 1)) == order[place]
  prove league.opponent(order[place], rounds.after(place - 1)) == order[place - 1]
}

proof fn arms_are_a_rescue(
  league: League,
  rounds: RoundPair,
  order: [Team],
  start: Int,
  steps: [Step],
) {
  require are_arms(league, rounds, order, start, steps)
  claim is_possible(league, [rounds.first, rounds.second], steps)
  claim is_complete(league, [rounds.first, rounds.second], steps)

  lost = [rounds.first, rounds.second]
  prove every at, step in steps {
    step.round < league.round_count()
      and lost.has(step.round)
      and league.has_block(step.team, step.round)
      and every round in lost {
        round == step.round or is_whole(league, steps, at, step.team, round)
      }
  } by {
    member_takes_turn(
      league,
      rounds,
      order,
      start,
      steps,
      if start + 1 + at < order.size { start + 1 + at } else { league.prime - 1 - at },
    )
  }

  prove every team in 0..league.member_count() {
    is_whole(league, steps, steps.size, team, rounds.first)
      and is_whole(league, steps, steps.size, team, rounds.second)
  } by {
    if order.find(team) is some(place) {
      member_takes_turn(league, rounds, order, start, steps, place)
    }
  }
}

// The place in the cycle of the member that takes this step.
spec fn place_of(prime: Int, start: Int, at: Int) -> Int {
  if start + 1 + at <= prime { start + 1 + at } else { prime - 1 - at }
}

// A member restores its match with the next team along its arm, whose turn hasn't come yet.
proof fn earlier_step_differs(
  league: League,
  rounds: RoundPair,
  order: [Team],
  start: Int,
  steps: [Step],
  earlier: Int,
  at: Int,
) {
  require are_arms(league, rounds, order, start, steps), 0 <= earlier < at < steps.size
  claim steps[earlier].team != steps[at].team
  claim steps[earlier].team != league.opponent(steps[at].team, steps[at].round)

  place = place_of(league.prime, start, at)
  earlier_place = place_of(league.prime, start, earlier)
  next = if place < start { place - 1 } else if place < league.prime { place + 1 } else { 0 }
  member_takes_turn(league, rounds, order, start, steps, place)
  member_takes_turn(league, rounds, order, start, steps, earlier_place)
  prove league.opponent(order[place - 1], rounds.after(place - 1)) == order[place]
  prove league.opponent(steps[at].team, steps[at].round) == order[next]
  prove order[earlier_place] != order[next] and order[earlier_place] != order[place]
}

proof fn arms_never_meet(
  league: League,
  rounds: RoundPair,
  order: [Team],
  start: Int,
  steps: [Step],
) {
  require are_arms(league, rounds, order, start, steps)
  claim never_repeats(league, steps)

  arms_are_a_rescue(league, rounds, order, start, steps)
  prove every at in 0..steps.size {
    every earlier in 0..at {
      steps[earlier].team != steps[at].team
        and steps[earlier].team != league.opponent(steps[at].team, steps[at].round)
    }
  } by {
    earlier_step_differs(league, rounds, order, start, steps, earlier, at)
  }
}
