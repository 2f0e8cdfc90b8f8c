// Works out the XOR of each member's blocks, in one pass over the disks.
part proofs/tally

import ./blocks { byte_in, lies_between, regroup }
import ./layout { Stretch }
import ./league { League, Round, Team }

pub const line_size = 64  // A cache line, which is also the widest vector.

// The tally is what first reads the disks, so it mostly waits for memory. They lie one after
// another, so it helps to prefetch even past a disk's end.
const prefetch_distance = 4096

// A member's sum is kept in two parts, and `falling` lists the members backward. So a stretch of a
// disk lines up with a stretch of each list, and is XORed as a whole, however small its blocks are.
pub type Tally {
  pub readonly league: League,
  pub readonly width: Size,
  rising: List<u8>,
  falling: List<u8>,
}
  claim @rising.size == @league.member_count() * @width and @falling.size == @rising.size

// Byte `i` of a member's sum so far.
pub spec fn Tally.sum(self, team: Int, i: Int) -> u8 {
  byte_in(@rising, @width, team, i)
    ^ byte_in(@falling, @width, @league.member_count() - 1 - team, i)
}

// Byte `i` of a team's block among a disk's slots from `first` on, or zero if it has none there.
pub spec fn share(
  league: League,
  width: Int,
  round: Round,
  blocks: [u8],
  first: Int,
  team: Team,
  i: Int,
) -> u8 {
  if round >= league.round_count() or not league.has_block(team, round) { return 0 }
  slot = layout.slot_of(league, team, round)
  if slot >= first { byte_in(blocks, width, slot - first, i) } else { 0 }
}

// Each block has `width` bytes.
pub fn Tally.new(league: League, width: Size) -> Tally {
  claim result.league == league and result.width == width
  claim every team in 0..league.member_count() {
    every i in 0..width { result.sum(team, i) == 0 }
  }

  size = league.member_count() * width
  Tally { league, width, rising: List.filled(size, 0), falling: List.filled(size, 0) }
}

// Adds all of a disk's blocks, including any parity.
pub simd fn Tally.add_disk(edit self, round: Round, blocks: [u8]) {
  proved require round < @league.round_count(),
    blocks.size == layout.slots_per_disk(@league) * @width
  claim @league == old @league and @width == old @width
  claim every team in 0..@league.member_count() {
    every i in 0..@width {
      @sum(team, i) == (old self).sum(team, i) ^ share(@league, @width, round, blocks, 0, team, i)
    }
  }

  spec before = self
  parity_size = layout.first_data_slot(@league, round) * @width
  if parity_size > 0 {
    keeper = @league.opponent(@league.first_guest(), round)
    for at in 0..parity_size by line_size { blocks.prefetch(at + prefetch_distance) }
    xor_into_block(edit @rising, @width, keeper, blocks[..parity_size])
  }

  spec with_parity = self
  @add_data(round, blocks[parity_size..])
  prove every team in 0..@league.member_count() {
    every i in 0..@width {
      @sum(team, i) == before.sum(team, i) ^ share(@league, @width, round, blocks, 0, team, i)
    }
  } by {
    parity_or_data(@league, @width, round, blocks, team, i)
    prove with_parity.sum(team, i)
      == before.sum(team, i) ^ if team == round { blocks[i] } else { 0 }
  }
}

// Adds just a disk's data blocks.
pub simd fn Tally.add_data(edit self, round: Round, blocks: [u8]) {
  spec first = layout.first_data_slot(old @league, round)
  proved require round < @league.round_count(),
    blocks.size == (layout.slots_per_disk(@league) - first) * @width
  claim @league == old @league and @width == old @width
  claim every team in 0..@league.member_count() {
    every i in 0..@width {
      @sum(team, i)
        == (old self).sum(team, i) ^ share(@league, @width, round, blocks, first, team, i)
    }
  }

  [near, far] = layout.stretches(@league, round)
  cut = near.count * @width
  @add_stretch(near, blocks[..cut])
  @add_stretch(far, blocks[cut..])
  prove every team in 0..@league.member_count() {
    every i in 0..@width {
      share(@league, @width, round, blocks, first, team, i)
        == share_in(near, @width, blocks[..cut], team, i)
          ^ share_in(far, @width, blocks[cut..], team, i)
    }
  } by {
    stretches_hold_share(@league, @width, round, blocks, team, i)
  }
}

inline fn Tally.add_stretch(edit self, stretch: Stretch, blocks: [u8]) {
  proved require blocks.size == stretch.count * @width
  claim @league == old @league and @width == old @width
  claim every team in 0..@league.member_count() {
    every i in 0..@width {
      @sum(team, i) == (old self).sum(team, i) ^ share_in(stretch, @width, blocks, team, i)
    }
  }

  if stretch.count == 0 { return }
  spec before = self
  size = blocks.size
  up = stretch.rising * @width
  down = (@league.member_count() - 1 - stretch.falling) * @width
  xor_into_both(edit @rising[up..up + size], edit @falling[down..down + size], blocks)
  prove every team in 0..@league.member_count() {
    every i in 0..@width {
      @sum(team, i) == before.sum(team, i) ^ share_in(stretch, @width, blocks, team, i)
    }
  } by {
    both_parts_change(before, self, stretch, blocks, team, i)
  }
}

// Returns a block for each member, in order.
pub simd fn Tally.into_sums(take self) -> List<u8> {
  claim result.size == @league.member_count() * @width
  claim every team in 0..@league.member_count() {
    every i in 0..@width { byte_in(result, @width, team, i) == @sum(team, i) }
  }

  spec tally = self
  Tally { league, width, rising, falling } = take self
  members = league.member_count()
  var sums = rising
  for done in 0..members {
    invariant sums.size == members * width
    invariant every team in 0..members {
      every i in 0..width {
        byte_in(sums, width, team, i)
          == if team < done { tally.sum(team, i) } else { byte_in(tally.rising, width, team, i) }
      }
    }

    xor_into_block(edit sums, width, done, falling.chunk(members - 1 - done, width))
  }

  sums
}

// Whether every member's blocks cancel out, as its data and its parity should.
pub simd fn Tally.is_zero(take self) -> Bool {
  claim result == every team in 0..@league.member_count() {
    every i in 0..@width { @sum(team, i) == 0 }
  }

  spec tally = self
  sums = @into_sums()
  var bits: u8 = 0
  for done, byte in sums {
    invariant (bits == 0) == every at in 0..done { sums[at] == 0 }

    bits |= byte
  }

  proof zero_by_blocks(sums, tally.width, tally.league.member_count())
  bits == 0
}

// XORs some bytes into one of a list's blocks.
pub inline fn xor_into_block(edit blocks: [u8], width: Size, number: Int, bytes: [u8]) {
  claim every block: Int {
    every i in 0..width {
      byte_in(blocks, width, block, i)
        == byte_in(old blocks, width, block, i) ^ if block == number { bytes[i] } else { 0 }
    }
  }

  xor_into(edit blocks.chunk(number, width), bytes)
}

pub inline fn xor_into(edit total: [u8], bytes: [u8]) {
  require total.size == bytes.size
  claim every i in 0..total.size { total[i] == (old total)[i] ^ bytes[i] }

  for i in 0..total.size { total[i] ^= bytes[i] }
}

inline fn xor_into_both(edit first: [u8], edit second: [u8], bytes: [u8]) {
  require first.size == bytes.size, second.size == bytes.size
  claim every i in 0..bytes.size { first[i] == (old first)[i] ^ bytes[i] }
  claim every i in 0..bytes.size { second[i] == (old second)[i] ^ bytes[i] }

  var at: Size = 0
  while at + line_size <= bytes.size {
    invariant every i in 0..bytes.size {
      first[i] == if i < at { (old first)[i] ^ bytes[i] } else { (old first)[i] }
    }

    invariant every i in 0..bytes.size {
      second[i] == if i < at { (old second)[i] ^ bytes[i] } else { (old second)[i] }
    }

    bytes.prefetch(at + prefetch_distance)

    // The copy costs nothing, as it stays in registers. It's here because an array of 64 bytes gets
    // the callers a version for AVX-512. Without it, `stet asm Tally.add_data` shows only AVX2.
    var line = [u8(0); line_size]
    for i in 0..line_size { line[i] = bytes[at + i] }
    for i in 0..line_size { first[at + i] ^= line[i] }
    for i in 0..line_size { second[at + i] ^= line[i] }
    at += line_size
  }

  for i in at..bytes.size {
    first[i] ^= bytes[i]
    second[i] ^= bytes[i]
  }
}
