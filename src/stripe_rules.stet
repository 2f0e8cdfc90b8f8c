// What the spec asks of a stripe's bytes, a byte at a time. None of this is built, and none of it
// uses the tally, so a slip there can't fool the claims.
part of stripe

pub spec fn Stripe.size(self) -> Int { layout.block_count(@league) * @width }
pub spec fn Stripe.data_size(self) -> Int { layout.data_block_count(@league) * @width }

// Byte `i` of the block in a disk's slot.
pub spec fn Stripe.cell(self, bytes: [u8], round: Int, slot: Int, i: Int) -> u8 {
  opaque
  byte_in(bytes, @width, round * layout.slots_per_disk(@league) + slot, i)
}

// Byte `i` of a team's block in a round, or zero if it has none.
pub spec fn Stripe.byte_of(self, bytes: [u8], team: Team, round: Int, i: Int) -> u8 {
  opaque
  if not (0 <= round < @league.round_count()) or not @league.has_block(team, round) { return 0 }
  @cell(bytes, round, layout.slot_of(@league, team, round), i)
}

// The XOR of byte `i` of a team's blocks, in the rounds before `end` that aren't left out.
pub spec fn Stripe.xor_of(self, bytes: [u8], team: Team, i: Int, left_out: [Int], end: Int) -> u8 {
  if end <= 0 { return 0 }
  earlier = @xor_of(bytes, team, i, left_out, end - 1)
  if left_out.has(end - 1) { earlier } else { earlier ^ @byte_of(bytes, team, end - 1, i) }
}

// Where each member meets the first guest, it keeps the XOR of its blocks in all the other rounds.
pub spec fn Stripe.has_right_parity(self, bytes: [u8]) -> Bool {
  opaque
  every team in 0..@league.member_count() {
    every i in 0..@width {
      round = @league.parity_round(team)
      @byte_of(bytes, team, round, i) == @xor_of(bytes, team, i, [round], @league.round_count())
    }
  }
}

// Where a stripe keeps a byte of its data. The disks take the data in turn, and each but the last
// has a block of parity before its share.
pub spec fn Stripe.position_of(self, offset: Int) -> Int {
  opaque
  share = (layout.slots_per_disk(@league) - 1) * @width
  parity_blocks = if 0 <= offset < @league.member_count() * share {
    offset / share + 1
  } else {
    @league.member_count()
  }

  offset + parity_blocks * @width
}

// Whether the stripe has its part of the contents. Any padding after them doesn't count.
pub spec fn Stripe.holds(self, bytes: [u8], contents: [u8]) -> Bool {
  @holds_up_to(bytes, contents, @data_size())
}

pub spec fn Stripe.holds_up_to(self, bytes: [u8], contents: [u8], end: Int) -> Bool {
  opaque
  every offset in 0..min(end, contents.size - @start) {
    bytes.get(@position_of(offset)) == contents[@start + offset]
  }
}

// Whether two versions of a stripe are the same on every disk that isn't lost.
pub spec fn Stripe.agree_outside(self, a: [u8], b: [u8], lost: [Round]) -> Bool {
  every round in 0..@league.round_count() {
    every slot in 0..layout.slots_per_disk(@league) {
      every i in 0..@width {
        lost.has(round) or @cell(a, round, slot, i) == @cell(b, round, slot, i)
      }
    }
  }
}

// Whatever was written, with the right parity, comes back if the survivors still have their part of
// it. It doesn't matter what the lost disks hold.
pub spec fn Stripe.is_rebuilt(self, before: [u8], after: [u8], lost: [Round]) -> Bool {
  opaque
  every written: List<u8> {
    if written.size == @size()
        and @has_right_parity(written)
        and @agree_outside(written, before, lost) {
      after == written
    }
  }
}

// Nothing is left of one disk, and the others are as they were.
pub spec fn Stripe.is_wiped(self, before: [u8], after: [u8], disk: Round) -> Bool {
  every round in 0..@league.round_count() {
    every slot in 0..layout.slots_per_disk(@league) {
      every i in 0..@width {
        @cell(after, round, slot, i)
          == if round == disk { 0 } else { @cell(before, round, slot, i) }
      }
    }
  }
}

// The step's block is the XOR of its team's others, and the rest are as they were.
pub spec fn Stripe.is_restored(self, before: [u8], after: [u8], step: Step) -> Bool {
  step.round < @league.round_count()
    and @league.has_block(step.team, step.round)
    and every round in 0..@league.round_count() {
      every slot in 0..layout.slots_per_disk(@league) {
        every i in 0..@width {
          @cell(after, round, slot, i)
            == if round == step.round and slot == layout.slot_of(@league, step.team, step.round) {
              @xor_of(before, step.team, i, [step.round], @league.round_count())
            } else {
              @cell(before, round, slot, i)
            }
        }
      }
    }
}
