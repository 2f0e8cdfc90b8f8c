// Plans the order in which lost blocks are restored.
//
// A member's blocks, with its parity, XOR to zero, so it can restore any one of them from the rest.
// Two lost rounds cost most members two blocks, but the second guest's two neighbors in the cycle
// lose only one. Each restores it, which leaves the next team with only one to restore, and so on
// until both arms reach the first guest.
part proofs/zigzag

import ./cycle { RoundPair }
import ./league { League, Round, Team }

// A team works out its block in this round from all of its others.
pub data Step { team: Team, round: Round }

// The failure of a rescue, real or simulated, for which there's no plan.
pub data Unrecoverable { lost_disks: List<Round> }

// Returns none if too many rounds are lost.
pub fn plan(league: League, lost: [Round]) -> List<Step>? {
  require every round in lost { round < league.round_count() }
  require every i in 1..lost.size { lost[i - 1] < lost[i] }
  claim never panics
  claim terminates
  claim (result is none) == (lost.size > 2)
  claim if result is some(steps) { is_rescue(league, lost, steps) }

  match lost {
    [] => List<Step>()
    [round] => plan_one(league, round)
    [first, second] => plan_two(league, RoundPair { first, second })
    else => none
  }
}

pub spec fn is_rescue(league: League, lost: [Round], steps: [Step]) -> Bool {
  is_possible(league, lost, steps)
    and is_complete(league, lost, steps)
    and never_repeats(league, steps)
}

// Each step writes a lost block, and reads only blocks that survived or were restored before it.
pub spec fn is_possible(league: League, lost: [Round], steps: [Step]) -> Bool {
  every at, step in steps {
    step.round < league.round_count()
      and lost.has(step.round)
      and league.has_block(step.team, step.round)
      and every round in lost {
        round == step.round or is_whole(league, steps, at, step.team, round)
      }
  }
}

// No lost block is left out.
pub spec fn is_complete(league: League, lost: [Round], steps: [Step]) -> Bool {
  every round in lost {
    every team in 0..league.member_count() { is_whole(league, steps, steps.size, team, round) }
  }
}

// No block is restored twice. A rebuild keeps running sums, so it would get the second one wrong.
pub spec fn never_repeats(league: League, steps: [Step]) -> Bool {
  every at, step in steps { not is_whole(league, steps, at, step.team, step.round) }
}

// Whether a team lacks nothing from a lost round, once the first `done` steps have been taken.
pub spec fn is_whole(league: League, steps: [Step], done: Int, team: Team, round: Round) -> Bool {
  round < league.round_count()
    and (not league.has_block(team, round) or any at in 0..min(done, steps.size) {
      steps[at].round == round
        and (steps[at].team == team or steps[at].team == league.opponent(team, round))
    })
}

// Either team could restore a match, so the lower one does.
fn plan_one(league: League, round: Round) -> List<Step> {
  require round < league.round_count()
  claim is_possible(league, [round], result) and is_complete(league, [round], result)
  claim never_repeats(league, result)

  var steps = List<Step>()
  for team in 0..league.member_count() {
    invariant every earlier in 0..team { is_whole(league, steps, steps.size, earlier, round) }
    invariant every step in steps {
      step.round == round and step.team < team and step.team < league.opponent(step.team, round)
    }

    if league.has_block(team, round) and team < league.opponent(team, round) {
      steps.push(Step { team, round })
    }
  }

  steps
}

fn plan_two(league: League, rounds: RoundPair) -> List<Step> {
  require rounds.is_in(league)
  claim is_possible(league, [rounds.first, rounds.second], result)
  claim is_complete(league, [rounds.first, rounds.second], result)
  claim never_repeats(league, result)

  order = cycle.teams(league, rounds)
  start = order.find(league.second_guest()) else panic("the cycle has every team")
  var steps = List<Step>()
  for place in start + 1..order.size {
    invariant steps.size == place - start - 1
    invariant every at in 0..steps.size { steps[at] == step_at(rounds, order, start, at) }

    steps.push(Step { team: order[place], round: rounds.after(place) })
  }

  for place in reverse 1..start {
    steps.push(Step { team: order[place], round: rounds.after(place - 1) })
  }

  proof arms_are_a_rescue(league, rounds, order, start, steps)
  proof arms_never_meet(league, rounds, order, start, steps)
  steps
}
