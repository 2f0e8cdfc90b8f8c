// Works out the XOR of each member's blocks, in one pass over the disks.
import ./layout
import ./league { League, Round }

pub const line_size = 64  // A cache line, which is also the widest vector.

// The tally is what first reads the disks, so it mostly waits for memory. They lie one after
// another, so it helps to prefetch even past a disk's end.
const prefetch_distance = 4096

// A member's sum is kept in two parts, and `falling` lists the members backward. So a stretch of a
// disk lines up with a stretch of each list, and is XORed as a whole, however small its blocks are.
pub type Tally { league: League, width: Size, rising: List<u8>, falling: List<u8> }

// Each block has `width` bytes.
pub fn Tally.new(league: League, width: Size) -> Tally {
  size = league.member_count() * width
  Tally { league, width, rising: List.filled(size, 0), falling: List.filled(size, 0) }
}

// Adds all of a disk's blocks, including any parity.
pub simd fn Tally.add_disk(edit self, round: Round, blocks: [u8]) {
  parity_size = layout.first_data_slot(@league, round) * @width
  if parity_size > 0 {
    team = @league.opponent(@league.first_guest(), round)
    for at in 0..parity_size by line_size { blocks.prefetch(at + prefetch_distance) }
    xor_into(edit @rising.chunk(team, @width), blocks[..parity_size])
  }

  @add_data(round, blocks[parity_size..])
}

// Adds just a disk's data blocks.
pub simd fn Tally.add_data(edit self, round: Round, blocks: [u8]) {
  var rest = blocks
  for stretch in layout.stretches(@league, round) {
    if stretch.count == 0 { continue }
    size = stretch.count * @width
    up = stretch.rising * @width
    down = (@league.member_count() - 1 - stretch.falling) * @width
    xor_into_both(edit @rising[up..up + size], edit @falling[down..down + size], rest[..size])
    rest = rest[size..]
  }
}

// Returns a block for each member, in order.
pub simd fn Tally.into_sums(take self) -> List<u8> {
  members = @league.member_count()
  for team in 0..members {
    xor_into(edit @rising.chunk(team, @width), @falling.chunk(members - 1 - team, @width))
  }

  @rising
}

// Whether every member's blocks cancel out, as its data and its parity should.
pub simd fn Tally.is_zero(take self) -> Bool {
  var bits: u8 = 0
  for byte in @into_sums() { bits |= byte }
  bits == 0
}

pub inline fn xor_into(edit total: [u8], bytes: [u8]) {
  require total.size == bytes.size

  for i in 0..total.size { total[i] ^= bytes[i] }
}

inline fn xor_into_both(edit first: [u8], edit second: [u8], bytes: [u8]) {
  require first.size == bytes.size, second.size == bytes.size

  var at: Size = 0
  while at + line_size <= bytes.size {
    bytes.prefetch(at + prefetch_distance)
    var line = [u8(0); line_size]
    for i in 0..line_size { line[i] = bytes[at + i] }
    for i in 0..line_size { first[at + i] ^= line[i] }
    for i in 0..line_size { second[at + i] ^= line[i] }
    at += line_size
  }

  for i in at..bytes.size {
    first[i] ^= bytes[i]
    second[i] ^= bytes[i]
  }
}
