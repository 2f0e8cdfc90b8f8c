// Words for claims about an array. None of this is built.
part of simulated_array

spec fn is_marked(disks: [Disk], round: Int, slot: Int) -> Bool {
  0 <= round < disks.size and disks[round].lacks(slot)
}

// Every block that isn't marked as lost is as it was written. The others may hold anything.
spec fn survivors_are_intact(league: League, disks: [Disk], bytes: [u8], written: [u8]) -> Bool {
  opaque
  every number in 0..stripe_count(league, bytes.size) {
    is_intact(
      stripe_of(league, bytes.size, number),
      disks,
      stripe_bytes(league, bytes, number),
      stripe_bytes(league, written, number),
    )
  }
}

spec fn is_intact(stripe: Stripe, disks: [Disk], bytes: [u8], written: [u8]) -> Bool {
  opaque
  every round in 0..stripe.league.round_count() {
    every slot in 0..layout.slots_per_disk(stripe.league) {
      every i in 0..stripe.width {
        is_marked(disks, round, slot)
          or stripe.cell(bytes, round, slot, i) == stripe.cell(written, round, slot, i)
      }
    }
  }
}

// Whether a block has been smashed, and not yet restored.
pub spec fn DiskArray.lacks(self, round: Int, slot: Int) -> Bool { is_marked(@disks, round, slot) }

pub spec fn DiskArray.lacks_block(self, team: Team, round: Round) -> Bool {
  round < @league.round_count()
    and @league.has_block(team, round)
    and @lacks(round, layout.slot_of(@league, team, round))
}

// Whether the step's block is the only one that its team lacks.
pub spec fn DiskArray.can_restore(self, step: Step) -> Bool {
  @lacks_block(step.team, step.round) and every round in 0..@league.round_count() {
    round == step.round or not @lacks_block(step.team, round)
  }
}

// Whether a disk lacks any of its blocks.
pub spec fn DiskArray.is_damaged(self, round: Int) -> Bool {
  0 <= round < @disks.size and not @disks[round].is_whole()
}

pub spec fn DiskArray.is_whole(self) -> Bool {
  every round in 0..@league.round_count() { not @is_damaged(round) }
}

// Whether every byte of the contents is on the disks.
pub spec fn DiskArray.holds(self, contents: [u8]) -> Bool {
  striping.holds(@league, @bytes, contents)
}

pub spec fn DiskArray.has_right_parity(self) -> Bool { striping.has_right_parity(@league, @bytes) }

// Nothing is lost, and every byte, of data and of parity, is what was first written.
pub spec fn DiskArray.is_as_new(self) -> Bool {
  @is_whole() and @bytes == @written and @holds(@contents) and @has_right_parity()
}

// Every byte of the disk is zero.
pub spec fn DiskArray.is_blank(self, round: Round) -> Bool {
  every number in 0..stripe_count(@league, @bytes.size) {
    stripe = stripe_of(@league, @bytes.size, number)
    every slot in 0..layout.slots_per_disk(@league) {
      every i in 0..stripe.width {
        stripe.cell(stripe_bytes(@league, @bytes, number), round, slot, i) == 0
      }
    }
  }
}
