// Why the blocks that aren't marked as lost are always right, and why a rebuild leaves none marked.
part of simulated_array

// The count of lost blocks, as a sum that can't overflow.
spec fn DiskArray.lost_total(self) -> Int { @disks.sum(disk => disk.lost_count(@league)) }

// Whether one of the first `done` steps restores this slot.
spec fn restores(league: League, plan: [Step], done: Int, round: Int, slot: Int) -> Bool {
  any at in 0..min(done, plan.size) {
    plan[at].round == round
      and round < league.round_count()
      and league.has_block(plan[at].team, plan[at].round)
      and layout.slot_of(league, plan[at].team, plan[at].round) == slot
  }
}

proof fn plan_reaches_slot(league: League, lost: [Round], plan: [Step], round: Round, slot: Int) {
  require zigzag.is_possible(league, lost, plan), zigzag.is_complete(league, lost, plan)
  require round < league.round_count(), lost.has(round), 0 <= slot < layout.slots_per_disk(league)
  claim restores(league, plan, plan.size, round, slot)

  prove zigzag.is_whole(league, plan, plan.size, layout.team_in(league, round, slot), round)
}

proof fn plan_reaches_every_slot(league: League, lost: [Round], plan: [Step]) {
  require zigzag.is_possible(league, lost, plan), zigzag.is_complete(league, lost, plan)
  claim every round in 0..league.round_count() {
    every slot in 0..layout.slots_per_disk(league) {
      if lost.has(round) { restores(league, plan, plan.size, round, slot) }
    }
  } by {
    plan_reaches_slot(league, lost, plan, round, slot)
  }
}

proof fn lacks_nothing(array: DiskArray) {
  require every round in 0..array.league.round_count() {
    every slot in 0..layout.slots_per_disk(array.league) { not array.lacks(round, slot) }
  }

  claim array.is_whole()

  prove every round in 0..array.league.round_count() { not array.is_damaged(round) } by {
    lacks_no_slot(array.disks[round], layout.slots_per_disk(array.league))
  }
}

proof fn lacks_no_slot(disk: Disk, count: Int) {
  require count > 0, every slot in 0..count { not disk.lacks(slot) }
  require if disk is :lacking(slots) {
    every slot in slots { 0 <= slot < count }
  }

  claim disk.is_whole()

  if disk is :lacking(slots) {
    prove every slot in slots { not disk.lacks(slot) }
  }
}

// What an array's claims say of one of its stripes.
proof fn stripe_is_intact(array: DiskArray, number: Int) {
  require 0 <= number < stripe_count(array.league, array.bytes.size)

  spec stripe = stripe_of(array.league, array.bytes.size, number)
  spec written = stripe_bytes(array.league, array.written, number)
  claim stripe.league == array.league
    and written.size == stripe.size()
    and written.size <= array.bytes.size
  claim stripe.has_right_parity(written)
  claim is_intact(stripe, array.disks, stripe_bytes(array.league, array.bytes, number), written)

  striping.stripe_fits(array.league, array.bytes.size, number)
}

proof fn wiping_spares_survivors(array: DiskArray, disks: [Disk], bytes: [u8], wiped: Round) {
  spec league = array.league
  spec count = stripe_count(league, array.bytes.size)

  require bytes.size == array.bytes.size, wiped < league.round_count()
  require every round in 0..league.round_count() {
    every slot in 0..layout.slots_per_disk(league) {
      is_marked(disks, round, slot) == (round == wiped or array.lacks(round, slot))
    }
  }

  require every number in 0..count {
    stripe_of(league, bytes.size, number).is_wiped(
      stripe_bytes(league, array.bytes, number),
      stripe_bytes(league, bytes, number),
      wiped,
    )
  }

  claim survivors_are_intact(league, disks, bytes, array.written)
  claim every number in 0..count { stripe_of(league, bytes.size, number).league == league }

  prove every number in 0..count {
    is_intact(
      stripe_of(league, bytes.size, number),
      disks,
      stripe_bytes(league, bytes, number),
      stripe_bytes(league, array.written, number),
    )
  } by {
    stripe_is_intact(array, number)
  }
}

proof fn rebuilding_brings_all_back(array: DiskArray, bytes: [u8], lost: [Round]) {
  spec league = array.league
  spec count = stripe_count(league, array.bytes.size)

  require bytes.size == array.bytes.size,
    every round: Round { lost.has(round) == array.is_damaged(round) }
  require every number in 0..count {
    stripe_of(league, bytes.size, number).is_rebuilt(
      stripe_bytes(league, array.bytes, number),
      stripe_bytes(league, bytes, number),
      lost,
    )
  }

  claim identical(bytes, array.written)

  prove every number in 0..count {
    stripe_bytes(league, bytes, number) == stripe_bytes(league, array.written, number)
  } by {
    stripe_is_intact(array, number)
    prove stripe_of(league, bytes.size, number).agree_outside(
      stripe_bytes(league, array.written, number),
      stripe_bytes(league, array.bytes, number),
      lost,
    )
  }

  striping.stripes_cover(league, bytes, array.written)
}

proof fn step_gives_block_back(
  stripe: Stripe,
  marked: [Disk],
  disks: [Disk],
  before: [u8],
  after: [u8],
  written: [u8],
  step: Step,
) {
  spec league = stripe.league

  require stripe.has_right_parity(written),
    is_intact(stripe, marked, before, written),
    stripe.is_restored(before, after, step)

  spec restored = layout.slot_of(league, step.team, step.round)

  require every round in 0..league.round_count() {
    round == step.round
      or not league.has_block(step.team, round)
      or not is_marked(marked, round, layout.slot_of(league, step.team, round))
  }

  require every round in 0..league.round_count() {
    every slot in 0..layout.slots_per_disk(league) {
      is_marked(disks, round, slot)
        == (is_marked(marked, round, slot) and not (round == step.round and slot == restored))
    }
  }

  claim is_intact(stripe, disks, after, written)

  prove every i in 0..stripe.width {
    stripe.xor_of(before, step.team, i, [step.round], league.round_count())
      == stripe.cell(written, step.round, restored, i)
  } by {
    same_xor(
      stripe,
      before,
      written,
      step.team,
      i,
      [step.round],
      [step.round],
      league.round_count(),
    )
    others_give_block(stripe, written, step.team, step.round, i, [step.round])
  }
}

proof fn restoring_gives_block_back(array: DiskArray, disks: [Disk], bytes: [u8], step: Step) {
  spec league = array.league
  spec count = stripe_count(league, array.bytes.size)

  require bytes.size == array.bytes.size, array.can_restore(step)

  spec restored = layout.slot_of(league, step.team, step.round)

  require every round in 0..league.round_count() {
    every slot in 0..layout.slots_per_disk(league) {
      is_marked(disks, round, slot)
        == (array.lacks(round, slot) and not (round == step.round and slot == restored))
    }
  }

  require every number in 0..count {
    stripe_of(league, bytes.size, number).is_restored(
      stripe_bytes(league, array.bytes, number),
      stripe_bytes(league, bytes, number),
      step,
    )
  }

  claim survivors_are_intact(league, disks, bytes, array.written)

  prove every number in 0..count {
    is_intact(
      stripe_of(league, bytes.size, number),
      disks,
      stripe_bytes(league, bytes, number),
      stripe_bytes(league, array.written, number),
    )
  } by {
    step_gives_block_back(
      stripe_of(league, bytes.size, number),
      array.disks,
      disks,
      stripe_bytes(league, array.bytes, number),
      stripe_bytes(league, bytes, number),
      stripe_bytes(league, array.written, number),
      step,
    )
  }
}

proof fn surviving_block_is_intact(array: DiskArray, team: Team, round: Round) {
  spec league = array.league

  require round < league.round_count(),
    league.has_block(team, round),
    not array.lacks_block(team, round)

  claim every at in 0..array.bytes.size / layout.block_count(league) {
    striping.block_byte(league, array.bytes, team, round, at)
      == striping.block_byte(league, array.written, team, round, at)
  } by {
    width = striping.stripe_width(league)
    striping.columns_of(league, array.bytes.size, at / width)
    stripe_is_intact(array, at / width)
  }
}

proof fn only_round(array: DiskArray, team: Team, lost: [Round], round: Round) {
  require every other: Round { lost.has(other) == array.lacks_block(team, other) }
  require every i in 1..lost.size { lost[i - 1] < lost[i] }
  claim (lost == [round]) == array.can_restore(Step { team, round })

  if lost.size > 0 { prove array.lacks_block(team, lost[0]) }
  if lost.size > 1 { prove array.lacks_block(team, lost[1]) and lost[0] < lost[1] }
}

// The first step whose block was still lost could be taken, so there's none.
proof fn first_steps_are_taken(array: DiskArray, lost: [Round], plan: [Step], count: Int) {
  require zigzag.is_possible(array.league, lost, plan), 0 <= count <= plan.size
  require every round: Round {
    if array.is_damaged(round) { lost.has(round) }
  }

  require every step in plan { not array.can_restore(step) }
  claim every at in 0..count { not array.lacks_block(plan[at].team, plan[at].round) }
  decreases count

  if count > 0 {
    first_steps_are_taken(array, lost, plan, count - 1)
    step = plan[count - 1]
    prove every round in 0..array.league.round_count() {
      round == step.round or not array.lacks_block(step.team, round)
    } by {
      prove zigzag.is_whole(array.league, plan, count - 1, step.team, round)
    }
  }
}

proof fn whole_is_as_new(array: DiskArray) {
  require array.is_whole()
  claim array.is_as_new()

  league = array.league
  prove every number in 0..stripe_count(league, array.bytes.size) {
    stripe_bytes(league, array.bytes, number) == stripe_bytes(league, array.written, number)
  } by {
    stripe_is_intact(array, number)
    striping.stripe_fits(league, array.bytes.size, number)
    same_cells(
      stripe_of(league, array.bytes.size, number),
      stripe_bytes(league, array.bytes, number),
      stripe_bytes(league, array.written, number),
    )
  }

  striping.stripes_cover(league, array.bytes, array.written)
}
