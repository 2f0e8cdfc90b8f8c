// Why a rebuild leaves no block lost.
part of disks

// Whether one of the first `done` steps restores this slot.
spec fn restores(league: League, plan: [Step], done: Int, round: Int, slot: Int) -> Bool {
  any at in 0..min(done, plan.size) {
    plan[at].round == round
      and round < league.round_count()
      and league.has_block(plan[at].team, plan[at].round)
      and layout.slot_of(league, plan[at].team, plan[at].round) == slot
  }
}

proof fn plan_reaches_slot(league: League, lost: [Round], plan: [Step], round: Round, slot: Int) {
  require zigzag.is_possible(league, lost, plan), zigzag.is_complete(league, lost, plan)
  require round < league.round_count(), lost.has(round), 0 <= slot < layout.slots_per_disk(league)
  claim restores(league, plan, plan.size, round, slot)

  prove zigzag.is_whole(league, plan, plan.size, layout.team_in(league, round, slot), round)
}

proof fn plan_reaches_every_slot(league: League, lost: [Round], plan: [Step]) {
  require zigzag.is_possible(league, lost, plan), zigzag.is_complete(league, lost, plan)
  claim every round in 0..league.round_count() {
    every slot in 0..layout.slots_per_disk(league) {
      if lost.has(round) { restores(league, plan, plan.size, round, slot) }
    }
  } by {
    plan_reaches_slot(league, lost, plan, round, slot)
  }
}

proof fn lacks_nothing(array: DiskArray) {
  require every round in 0..array.league.round_count() {
    every slot in 0..layout.slots_per_disk(array.league) { not array.lacks(round, slot) }
  }

  claim array.is_whole()
}
