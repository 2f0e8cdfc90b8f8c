// What the spec asks of a whole array's bytes, in terms of its stripes. None of this is built.
part of striping

// The smallest equal blocks that have room for this much data.
pub spec fn block_size_for(league: League, data_size: Int) -> Int {
  max(data_size.ceil_div(layout.data_block_count(league)), 1)
}

// Whether an array of this many bytes divides exactly among the league's blocks.
pub spec fn makes_equal_blocks(league: League, size: Int) -> Bool {
  0 < size <= 1 << 56 and size % layout.block_count(league) == 0
}

pub spec fn stripe_count(league: League, size: Int) -> Int { size.ceil_div(stripe_size(league)) }

// Every stripe but the last has the full width, and their data follows on with no gaps.
pub spec fn stripe_of(league: League, size: Int, number: Int) -> Stripe {
  opaque
  before = number * stripe_width(league)
  width = min(stripe_width(league), size / layout.block_count(league) - before)
  start = before * layout.data_block_count(league)
  if 0 <= width and 0 <= start <= 1 << 56 {
    Stripe { league, width, start }
  } else {
    Stripe { league, width: 0, start: 0 }
  }
}

pub spec fn stripe_bytes(league: League, all: [u8], number: Int) -> [u8] {
  opaque
  from = number * stripe_size(league)
  if 0 <= from <= all.size { all[from..min(from + stripe_size(league), all.size)] } else { [] }
}

// The byte of the contents that the array keeps for this place in them.
pub spec fn read_back(league: League, all: [u8], at: Int) -> u8? {
  opaque
  per_stripe = layout.data_block_count(league) * stripe_width(league)
  number = at / per_stripe
  stripe_bytes(league, all, number)
    .get(stripe_of(league, all.size, number).position_of(at % per_stripe))
}

// Every byte of the contents is there, as it was written.
pub spec fn holds(league: League, all: [u8], contents: [u8]) -> Bool {
  opaque
  every at, byte in contents { read_back(league, all, at) == byte }
}

pub spec fn has_right_parity(league: League, all: [u8]) -> Bool {
  every number in 0..stripe_count(league, all.size) {
    stripe_of(league, all.size, number).has_right_parity(stripe_bytes(league, all, number))
  }
}

// A byte of a team's block, which runs on from each stripe to the next.
pub spec fn block_byte(league: League, all: [u8], team: Team, round: Round, at: Int) -> u8 {
  opaque
  number = at / stripe_width(league)
  stripe_of(league, all.size, number)
    .byte_of(stripe_bytes(league, all, number), team, round, at % stripe_width(league))
}

pub spec fn is_block(league: League, all: [u8], team: Team, round: Round, block: [u8]) -> Bool {
  block.size == all.size / layout.block_count(league)
    and every at, byte in block { byte == block_byte(league, all, team, round, at) }
}
