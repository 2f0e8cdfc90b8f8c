// The puzzle: the player names the team that can restore the next block.
import ./league { Round }
import ./simulated_array { DiskArray }
import ./teams
import ./wording
import ./zigzag { Step }

// Only a guess at a real team can be a miss, so a typo costs nothing.
pub type Verdict = right(Step) | miss(Text) | unknown_team

pub data Score { found: Size = 0, hints: Size = 0, misses: Size = 0 }

pub fn judge(array: DiskArray, answer: Str) -> Verdict {
  spec named = teams.find(array.league, answer)
  claim (result is :unknown_team) == (named is none)
  claim if result is :right(step) { named == step.team and array.can_restore(step) }

  // A team that could restore a block is never called a miss.
  claim if named is some(team) {
    every round: Round {
      if array.can_restore(Step { team, round }) { result is :right(_) }
    }
  }

  league = array.league
  team = teams.find(league, answer) else return :unknown_team
  name = teams.name(league, team)
  if not league.is_member(team) {
    return :miss("The {name} are guests, and have no parity to work from.")
  }

  match array.lost_by(team) {
    [] => :miss("The {name} lack nothing.")
    [round] => :right(Step { team, round })
    else => {
      labels = array.lost_by(team).map(round => teams.match_label(league, team, round))
      :miss("The {name} lack both {wording.series(labels)}, and one XOR can't restore two.")
    }
  }
}

// The first step of the plan that can be taken now, whichever arm the player has been following.
// Returns none once everything is back.
pub fn next_step(array: DiskArray, plan: [Step]) -> Step? {
  claim if result is some(step) { array.can_restore(step) }
  claim if result is none {
    every step in plan { not array.can_restore(step) }
  }

  plan.first_where(step => array.lost_by(step.team) == [step.round])
}

pub fn Score.summary(self) -> Text {
  if @hints == 0 and @misses == 0 {
    return "A clean sheet! You found every step at the first try."
  }

  "You found {@found.with_noun("step", "steps")}, with {@hints.with_noun("hint", "hints")} and {@misses.with_noun("miss", "misses")}."
}
