// The XOR code, on one stripe of the array.
//
// A stripe has the same few bytes of every block, so it's a small array of its own, which one core
// can work on. Its `data` has each disk's data slots in turn, and its `parity` each member's block.
import ./layout
import ./league { League, Round, Team }
import ./source { Source }
import ./tally { Tally, xor_into }
import ./zigzag { Step }

// It has `width` bytes of each block, and its data is the array's contents from `start` on.
pub data Stripe { league: League, width: Size, start: Size }

pub data Audit { is_as_written: Bool, parity_agrees: Bool }

// Fills a blank stripe. Each disk's blocks are tallied while they're still in the cache.
pub fn Stripe.write<S: Source>(self, edit data: [u8], edit parity: [u8], take contents: S) {
  var tally = Tally(@league, @width)
  for round in 0..@league.round_count() {
    (from, to) = @span(round)
    contents.fill(@start + from, edit data[from..@padding_start(from, to, contents.size())])
    tally.add_disk(round, data[from..to])
  }

  parity.copy_from(tally.into_sums())
}

pub fn Stripe.wipe(self, edit data: [u8], edit parity: [u8], round: Round) {
  (from, to) = @span(round)
  data[from..to].fill(0)
  if @league.is_member(round) { parity.chunk(round, @width).fill(0) }
}

// Follows a plan for the lost disks, without reading them.
pub fn Stripe.rebuild(self, edit data: [u8], edit parity: [u8], lost: [Round], plan: [Step]) {
  var tally = Tally(@league, @width)
  for round in 0..@league.round_count() {
    (from, to) = @span(round)
    if not lost.has(round) { tally.add_disk(round, data[from..to]) }
  }

  // A member's blocks XOR to zero. So the sum of those it has is the sum of those it lacks.
  var lacking = tally.into_sums()
  for team in 0..@league.member_count() {
    if not lost.has(@league.parity_round(team)) {
      xor_into(edit lacking.chunk(team, @width), parity.chunk(team, @width))
    }
  }

  for step in plan {
    @set_block(edit data, edit parity, step, lacking.chunk(step.team, @width))
    opponent = @league.opponent(step.team, step.round)
    if @league.is_member(opponent) {
      xor_into(edit lacking.chunk(opponent, @width), @block(data, parity, step.team, step.round))
    }
  }
}

// Compares every byte with the original, and works out the parity afresh, in one pass.
pub fn Stripe.audit<S: Source>(self, data: [u8], parity: [u8], take original: S) -> Audit {
  var tally = Tally(@league, @width), is_as_written = true
  for round in 0..@league.round_count() {
    (from, to) = @span(round)
    tally.add_disk(round, data[from..to])
    stored = data[from..@padding_start(from, to, original.size())]
    if not original.matches(@start + from, stored) { is_as_written = false }
  }

  Audit { is_as_written, parity_agrees: tally.into_sums() == parity }
}

pub fn Stripe.block(self, data: [u8], parity: [u8], team: Team, round: Round) -> [u8] {
  if round == @league.parity_round(team) { return parity.chunk(team, @width) }
  data.chunk(layout.data_block_number(@league, team, round), @width)
}

pub fn Stripe.set_block(self, edit data: [u8], edit parity: [u8], step: Step, bytes: [u8]) {
  if step.round == @league.parity_round(step.team) {
    parity.chunk(step.team, @width).copy_from(bytes)
  } else {
    data.chunk(layout.data_block_number(@league, step.team, step.round), @width).copy_from(bytes)
  }
}

// Where a disk's blocks start and end in the data.
fn Stripe.span(self, round: Round) -> (Int, Int) {
  from = layout.data_blocks_before(@league, round)
  to = layout.data_blocks_before(@league, round + 1)
  (from * @width, to * @width)
}

// Where the contents give way to padding, within a span of the data.
fn Stripe.padding_start(self, from: Int, to: Int, contents_size: Size) -> Int {
  (contents_size - @start).clamp(from, to)
}
