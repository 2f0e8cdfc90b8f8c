// Why XORing whole stretches adds each block to its own two teams.
part of tally

spec fn byte_at_place(stretch: Stretch, width: Int, blocks: [u8], place: Int, i: Int) -> u8 {
  if 0 <= place < stretch.count { byte_in(blocks, width, place, i) } else { 0 }
}

// Byte `i` of what a stretch's blocks add to a team's sum.
spec fn share_in(stretch: Stretch, width: Int, blocks: [u8], team: Int, i: Int) -> u8 {
  byte_at_place(stretch, width, blocks, team - stretch.rising, i)
    ^ byte_at_place(stretch, width, blocks, stretch.falling - team, i)
}

// Whether some bytes were XORed in at `start`, and nothing else changed.
spec fn is_xored(before: [u8], after: [u8], start: Int, added: [u8]) -> Bool {
  after.size == before.size
    and 0 <= start <= before.size - added.size
    and every at in 0..before.size {
      after[at]
        == if start <= at < start + added.size {
          before[at] ^ added[at - start]
        } else {
          before[at]
        }
    }
}

proof fn xor_by_blocks(
  before: [u8],
  after: [u8],
  added: [u8],
  width: Int,
  from: Int,
  count: Int,
  block: Int,
  i: Int,
) {
  require added.size == count * width, is_xored(before, after, from * width, added), 0 <= i < width

  spec change = if from <= block < from + count {
    byte_in(added, width, block - from, i)
  } else {
    0
  }

  claim byte_in(after, width, block, i) == byte_in(before, width, block, i) ^ change
}

proof fn both_parts_change(
  before: Tally,
  after: Tally,
  stretch: Stretch,
  blocks: [u8],
  team: Int,
  i: Int,
) {
  spec width = before.width
  spec last = before.league.member_count() - 1

  require after.league == before.league, after.width == width, 0 <= i < width
  require blocks.size == stretch.count * width
  require is_xored(before.rising, after.rising, stretch.rising * width, blocks)
  require is_xored(before.falling, after.falling, (last - stretch.falling) * width, blocks)

  claim after.sum(team, i) == before.sum(team, i) ^ share_in(stretch, width, blocks, team, i)

  xor_by_blocks(before.rising, after.rising, blocks, width, stretch.rising, stretch.count, team, i)
  xor_by_blocks(
    before.falling,
    after.falling,
    blocks,
    width,
    last - stretch.falling,
    stretch.count,
    last - team,
    i,
  )
  regroup(
    byte_in(before.rising, width, team, i),
    byte_at_place(stretch, width, blocks, team - stretch.rising, i),
    byte_in(before.falling, width, last - team, i),
    byte_at_place(stretch, width, blocks, stretch.falling - team, i),
  )
}

proof fn stretches_hold_share(
  league: League,
  width: Int,
  round: Round,
  blocks: [u8],
  team: Team,
  i: Int,
) {
  spec first = layout.first_data_slot(league, round)

  require round < league.round_count(), league.is_member(team), 0 <= i < width

  spec near = layout.stretches(league, round)[0]
  spec far = layout.stretches(league, round)[1]
  spec cut = near.count * width

  require blocks.size == (layout.slots_per_disk(league) - first) * width, 0 <= cut <= blocks.size

  claim share(league, width, round, blocks, first, team, i)
    == share_in(near, width, blocks[..cut], team, i) ^ share_in(far, width, blocks[cut..], team, i)

  if league.has_block(team, round) {
    lies_between(width, layout.slot_of(league, team, round) - first, i, 0, near.count)
  }
}

proof fn zero_by_blocks(bytes: [u8], width: Int, count: Int) {
  require bytes.size == count * width, width >= 0
  claim (every byte in bytes { byte == 0 }) == every block in 0..count {
    every i in 0..width { byte_in(bytes, width, block, i) == 0 }
  }

  prove every at in 0..bytes.size {
    0 <= at / width < count and bytes[at] == byte_in(bytes, width, at / width, at % width)
  }
}

proof fn parity_or_data(
  league: League,
  width: Int,
  round: Round,
  blocks: [u8],
  team: Team,
  i: Int,
) {
  require round < league.round_count(), league.is_member(team), 0 <= i < width
  require blocks.size == layout.slots_per_disk(league) * width

  spec first = layout.first_data_slot(league, round)
  claim share(league, width, round, blocks, 0, team, i)
    == if team == round {
      blocks[i]
    } else {
      share(league, width, round, blocks[first * width..], first, team, i)
    }

  claim if team == round {
    share(league, width, round, blocks[first * width..], first, team, i) == 0
  }
}
