// Why the passes over a stripe keep its rules.
part of stripe

spec fn Stripe.disk_start(self, round: Int) -> Int {
  round * (layout.slots_per_disk(@league) * @width)
}

// How much data the disks before this one hold.
spec fn Stripe.data_before(self, round: Int) -> Int {
  round * (layout.slots_per_disk(@league) - 1) * @width
    + if round == @league.round_count() { @width } else { 0 }
}

proof fn disk_fits(stripe: Stripe, round: Round) {
  require round < stripe.league.round_count()

  spec parity = layout.first_data_slot(stripe.league, round) * stripe.width
  claim 0
    <= stripe.disk_start(round)
    <= stripe.disk_start(round) + parity
    <= stripe.disk_start(round + 1)
    <= stripe.size()
  claim 0 <= stripe.data_before(round) <= stripe.data_before(round + 1) <= stripe.data_size()
  claim stripe.data_before(round + 1) - stripe.data_before(round)
    == stripe.disk_start(round + 1) - stripe.disk_start(round) - parity
  claim stripe.data_before(stripe.league.round_count()) == stripe.data_size()
}

// The data keeps its order, and each disk's share comes after its parity.
proof fn locate(stripe: Stripe, offset: Int, round: Round) {
  require round < stripe.league.round_count(), 0 <= offset < stripe.data_size()

  spec position = stripe.position_of(offset)
  claim 0 <= position < stripe.size()
  claim if offset < stripe.data_before(round) { position < stripe.disk_start(round) }
  claim if offset >= stripe.data_before(round + 1) { position >= stripe.disk_start(round + 1) }
  claim if stripe.data_before(round) <= offset < stripe.data_before(round + 1) {
    position
      == stripe.disk_start(round)
        + layout.first_data_slot(stripe.league, round) * stripe.width
        + offset
        - stripe.data_before(round)
  }

  share = (layout.slots_per_disk(stripe.league) - 1) * stripe.width
  members = stripe.league.member_count()
  if offset < members * share {
    disk = offset / share
    lies_between(share, disk, offset % share, round, round + 1)
  }
}

// What a disk has of the contents, if they reach that far.
spec fn Stripe.disk_holds(self, bytes: [u8], contents: [u8], round: Round) -> Bool {
  from = @start + @data_before(round)
  position = @disk_start(round) + layout.first_data_slot(@league, round) * @width
  every at in from..min(@start + @data_before(round + 1), contents.size) {
    0 <= at and bytes.get(position + at - from) == contents[at]
  }
}

proof fn holds_one_more(stripe: Stripe, bytes: [u8], contents: [u8], round: Round) {
  require round < stripe.league.round_count()

  spec from = stripe.data_before(round)
  spec end = stripe.data_before(round + 1)
  claim stripe.holds_up_to(bytes, contents, end)
    == (stripe.holds_up_to(bytes, contents, from) and stripe.disk_holds(bytes, contents, round))

  position = stripe.disk_start(round) + layout.first_data_slot(stripe.league, round) * stripe.width

  prove every at in stripe.start + from..stripe.start + end {
    stripe.position_of(at - stripe.start) == position + at - stripe.start - from
  }
}

// What the tally is given of a disk is what the stripe has there.
proof fn shares_are_bytes(stripe: Stripe, bytes: [u8], round: Round, team: Team, i: Int) {
  spec league = stripe.league
  spec first = layout.first_data_slot(league, round)

  require bytes.size == stripe.size(),
    round < league.round_count(),
    league.is_member(team),
    0 <= i < stripe.width
  require 0
    <= stripe.disk_start(round)
    <= stripe.disk_start(round) + first * stripe.width
    <= stripe.disk_start(round + 1)
    <= bytes.size

  spec disk = bytes[stripe.disk_start(round)..stripe.disk_start(round + 1)]
  claim share(league, stripe.width, round, disk, 0, team, i)
    == stripe.byte_of(bytes, team, round, i)
  claim share(league, stripe.width, round, disk[first * stripe.width..], first, team, i)
    == if team == round { 0 } else { stripe.byte_of(bytes, team, round, i) }

  if league.has_block(team, round) {
    lies_between(
      stripe.width,
      layout.slot_of(league, team, round),
      i,
      0,
      layout.slots_per_disk(league),
    )
  }
}

// Leaving out one more round takes its block out of the XOR.
proof fn leave_out(
  stripe: Stripe,
  bytes: [u8],
  team: Team,
  i: Int,
  fewer: [Int],
  more: [Int],
  round: Int,
  end: Int,
) {
  require 0 <= round, not fewer.has(round), more.has(round)
  require every other in 0..end { other == round or fewer.has(other) == more.has(other) }
  claim stripe.xor_of(bytes, team, i, fewer, end)
    == stripe.xor_of(bytes, team, i, more, end)
      ^ if round < end { stripe.byte_of(bytes, team, round, i) } else { 0 }
  decreases max(end, 0)

  if end > 0 {
    leave_out(stripe, bytes, team, i, fewer, more, round, end - 1)
    earlier = stripe.xor_of(bytes, team, i, more, end - 1)
    last = stripe.byte_of(bytes, team, end - 1, i)
    if round < end - 1 and not more.has(end - 1) {
      prove stripe.xor_of(bytes, team, i, more, end) == earlier ^ last
      prove stripe.xor_of(bytes, team, i, fewer, end)
        == (earlier ^ stripe.byte_of(bytes, team, round, i)) ^ last
    }
  }
}

// Parity is right just when each member's blocks cancel out.
proof fn parity_cancels(stripe: Stripe, bytes: [u8]) {
  spec rounds = stripe.league.round_count()
  claim stripe.has_right_parity(bytes) == every team in 0..stripe.league.member_count() {
    every i in 0..stripe.width { stripe.xor_of(bytes, team, i, [], rounds) == 0 }
  }

  prove every team in 0..stripe.league.member_count() {
    every i in 0..stripe.width {
      (stripe.xor_of(bytes, team, i, [], rounds) == 0)
        == (stripe.byte_of(bytes, team, team, i) == stripe.xor_of(bytes, team, i, [team], rounds))
    }
  } by {
    leave_out(stripe, bytes, team, i, [], [team], team, rounds)
  }
}

// Whether the tally has each member's blocks from the disks before `end`, apart from some.
spec fn Stripe.is_tallied(self, tally: Tally, bytes: [u8], left_out: [Int], end: Int) -> Bool {
  tally.league == @league and tally.width == @width and every team in 0..@league.member_count() {
    every i in 0..@width { tally.sum(team, i) == @xor_of(bytes, team, i, left_out, end) }
  }
}

// An XOR depends only on the blocks that go into it.
pub proof fn same_xor(
  stripe: Stripe,
  a: [u8],
  b: [u8],
  team: Team,
  i: Int,
  out_of_a: [Int],
  out_of_b: [Int],
  end: Int,
) {
  require every round in 0..end {
    (if out_of_a.has(round) { 0 } else { stripe.byte_of(a, team, round, i) })
      == if out_of_b.has(round) { 0 } else { stripe.byte_of(b, team, round, i) }
  }

  claim stripe.xor_of(a, team, i, out_of_a, end) == stripe.xor_of(b, team, i, out_of_b, end)
  decreases max(end, 0)

  if end > 0 { same_xor(stripe, a, b, team, i, out_of_a, out_of_b, end - 1) }
}

// Whether the two differ only from `from` up to `to`.
spec fn differ_within(a: [u8], b: [u8], from: Int, to: Int) -> Bool {
  a.size == b.size and every at in 0..a.size { from <= at < to or a[at] == b[at] }
}

// Filling a disk leaves the earlier ones' data and sums as they were.
proof fn earlier_disks_stay(
  stripe: Stripe,
  before: [u8],
  after: [u8],
  contents: [u8],
  disk: Round,
) {
  require disk < stripe.league.round_count()
  require differ_within(before, after, stripe.disk_start(disk), stripe.disk_start(disk + 1))
  require stripe.holds_up_to(before, contents, stripe.data_before(disk))
  claim stripe.holds_up_to(after, contents, stripe.data_before(disk))
  claim every team in 0..stripe.league.member_count() {
    every i in 0..stripe.width {
      stripe.xor_of(after, team, i, [team], disk) == stripe.xor_of(before, team, i, [team], disk)
    }
  } by {
    same_xor(stripe, after, before, team, i, [team], [team], disk)
  }

  prove every offset in 0..stripe.data_before(disk) {
    after.get(stripe.position_of(offset)) == before.get(stripe.position_of(offset))
  } by {
    locate(stripe, offset, disk)
  }
}

spec fn Stripe.block_start(self, round: Int, slot: Int) -> Int {
  @disk_start(round) + slot * @width
}

spec fn Stripe.has_same_data(self, a: [u8], b: [u8]) -> Bool {
  every offset in 0..@data_size() { a.get(@position_of(offset)) == b.get(@position_of(offset)) }
}

// Writing a block of parity leaves the data alone.
proof fn data_stays(stripe: Stripe, before: [u8], after: [u8], disk: Round) {
  require stripe.league.is_member(disk)
  require differ_within(
    before,
    after,
    stripe.disk_start(disk),
    stripe.disk_start(disk) + stripe.width,
  )
  claim stripe.has_same_data(before, after)

  prove every offset in 0..stripe.data_size() {
    after.get(stripe.position_of(offset)) == before.get(stripe.position_of(offset))
  } by {
    locate(stripe, offset, disk)
  }
}

// Whether the first `done` members have these sums as their parity, and nothing else has changed.
spec fn Stripe.has_stored(self, before: [u8], after: [u8], sums: [u8], done: Int) -> Bool {
  every round in 0..@league.round_count() {
    every slot in 0..layout.slots_per_disk(@league) {
      every i in 0..@width {
        @cell(after, round, slot, i)
          == if slot == 0 and round < done {
            byte_in(sums, @width, round, i)
          } else {
            @cell(before, round, slot, i)
          }
      }
    }
  }
}

proof fn sums_are_parity(
  stripe: Stripe,
  before: [u8],
  after: [u8],
  sums: [u8],
  team: Team,
  i: Int,
) {
  spec rounds = stripe.league.round_count()

  require stripe.league.is_member(team), 0 <= i < stripe.width
  require stripe.has_stored(before, after, sums, stripe.league.member_count())
  require byte_in(sums, stripe.width, team, i) == stripe.xor_of(before, team, i, [team], rounds)

  claim stripe.byte_of(after, team, team, i) == stripe.xor_of(after, team, i, [team], rounds)

  same_xor(stripe, after, before, team, i, [team], [team], rounds)
}
