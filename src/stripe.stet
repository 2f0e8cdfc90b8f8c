// The XOR code, on one stripe of the array.
//
// A stripe has the same few bytes of every block, so it's a small array of its own, which one core
// can work on. Its `data` has each disk's data slots in turn, and its `parity` each member's block.
import ./layout
import ./league { League, Round, Team }
import ./tally { Tally, xor_into }
import ./zigzag { Step }

// It has `width` bytes of each block, and its data is the array's contents from `start` on.
pub data Stripe { league: League, width: Size, start: Size }

pub fn Stripe.write(self, edit data: [u8], edit parity: [u8], contents: [u8]) {
  share = contents[@start..].first_items(data.size)
  data[..share.size].copy_from(share)
  parity.copy_from(@sums(data, []))
}

pub fn Stripe.wipe(self, edit data: [u8], edit parity: [u8], round: Round) {
  data[@disk_start(round)..@disk_end(round)].fill(0)
  if @league.is_member(round) { parity.chunk(round, @width).fill(0) }
}

// Follows a plan for the lost disks, without reading them.
pub fn Stripe.rebuild(self, edit data: [u8], edit parity: [u8], lost: [Round], plan: [Step]) {
  // A member's blocks XOR to zero. So the sum of those it has is the sum of those it lacks.
  var lacking = @sums(data, lost)
  for team in 0..@league.member_count() {
    if not lost.has(@league.parity_round(team)) {
      xor_into(edit lacking.chunk(team, @width), parity.chunk(team, @width))
    }
  }

  for step in plan {
    @set_block(edit data, edit parity, step, lacking.chunk(step.team, @width))
    opponent = @league.opponent(step.team, step.round)
    if @league.is_member(opponent) {
      xor_into(edit lacking.chunk(opponent, @width), @block(data, parity, step.team, step.round))
    }
  }
}

pub fn Stripe.parity_agrees(self, data: [u8], parity: [u8]) -> Bool { @sums(data, []) == parity }

pub fn Stripe.block(self, data: [u8], parity: [u8], team: Team, round: Round) -> [u8] {
  if round == @league.parity_round(team) { return parity.chunk(team, @width) }
  data.chunk(layout.data_block_number(@league, team, round), @width)
}

pub fn Stripe.set_block(self, edit data: [u8], edit parity: [u8], step: Step, bytes: [u8]) {
  if step.round == @league.parity_round(step.team) {
    parity.chunk(step.team, @width).copy_from(bytes)
  } else {
    data.chunk(layout.data_block_number(@league, step.team, step.round), @width).copy_from(bytes)
  }
}

// The XOR of each member's data blocks, apart from those on the lost disks.
fn Stripe.sums(self, data: [u8], lost: [Round]) -> List<u8> {
  var tally = Tally(@league, @width)
  for round in 0..@league.round_count() {
    if not lost.has(round) {
      tally.add_disk(round, data[@disk_start(round)..@disk_end(round)])
    }
  }

  tally.into_sums()
}

fn Stripe.disk_start(self, round: Round) -> Int {
  layout.data_blocks_before(@league, round) * @width
}

fn Stripe.disk_end(self, round: Round) -> Int {
  layout.data_blocks_before(@league, round + 1) * @width
}
