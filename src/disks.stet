// The simulated disks. Their bytes are kept in stripes, which are shared out among the cores.
import parallel
import ./layout
import ./league { League, Round, Team }
import ./source { Source }
import ./stripe { Audit, Stripe }
import ./tally { xor_into }
import ./zigzag { Step }

// A stripe's parity takes about this much, so that its tally stays in the nearest cache.
const stripe_parity_size = 16_384

// This keeps whole records together, and vectors aligned.
const width_unit = 32

type Disk { lost_slots: Set<Int> = Set() }

pub data Unrecoverable { lost_disks: List<Round> }

pub type DiskArray {
  pub readonly league: League,
  pub readonly block_size: Size,
  pub readonly stored_size: Size,
  disks: List<Disk>,

  // Each of these has every stripe's share, in order.
  data: List<u8>,
  parity: List<u8>,
}

// Deals the contents into equal blocks, a stripe at a time. Zeros pad the end.
pub fn DiskArray.new<S: Source + Copy>(league: League, contents: S) -> DiskArray {
  block_size = max(contents.size().ceil_div(layout.data_block_count(league)), 1)
  var array = DiskArray {
    league,
    block_size,
    stored_size: contents.size(),
    disks: List.filled(league.round_count(), Disk {}),
    data: List.filled(layout.data_block_count(league) * block_size, 0),
    parity: List.filled(league.member_count() * block_size, 0),
  }

  array.edit_stripes(
    (stripe, edit data, edit parity) => stripe.write(edit data, edit parity, contents)
  )
  array
}

// Wipes a disk, so that nothing is left of what it held.
pub fn DiskArray.smash(edit self, round: Round) {
  @disks[round].lost_slots = Set.of(List.filled_by(layout.slots_per_disk(@league), slot => slot))
  @edit_stripes((stripe, edit data, edit parity) => stripe.wipe(edit data, edit parity, round))
}

// The disks that lack any of their blocks, in order.
pub fn DiskArray.lost_disks(self) -> List<Round> {
  @all_rounds().filter(round => not @disks[round].lost_slots.is_empty())
}

// The rounds in which a team lacks its block, in order.
pub fn DiskArray.lost_by(self, team: Team) -> List<Round> {
  @all_rounds().filter(round => @league.has_block(team, round) and @is_lost(team, round))
}

pub fn DiskArray.plan(self) -> List<Step> {
  lost_disks = @lost_disks()

  // allow(slow-guard): it only loops over the lost disks, once for each rescue
  zigzag.plan(@league, lost_disks) else fail Unrecoverable { lost_disks }
}

// Restores every lost block, or else changes nothing.
pub fn DiskArray.rebuild(edit self) {
  tested claim fails == (old @lost_disks().size > 2)
  tested claim if fails { identical(self, old self) }

  plan = @plan()
  lost = @lost_disks()
  @edit_stripes(
    (stripe, edit data, edit parity) => stripe.rebuild(edit data, edit parity, lost, plan)
  )
  for step in plan { @mark_restored(step) }
}

// Restores the one block that a team lacks, as the XOR of its others.
pub fn DiskArray.restore(edit self, step: Step) {
  require @lost_by(step.team) == [step.round]

  others =
    @all_rounds().filter(round => round != step.round and @league.has_block(step.team, round))
  @edit_stripes((stripe, edit data, edit parity) => {
    var sum = List.filled(stripe.width, u8(0))
    for round in others {
      xor_into(edit sum, stripe.block(data, parity, step.team, round))
    }

    stripe.set_block(edit data, edit parity, step, sum)
  })

  @mark_restored(step)
}

// Checks the disks against what was written to them. Returns none until all of them are whole.
pub fn DiskArray.audit<S: Source + Copy>(self, original: S) -> Audit? {
  tested claim (result is none) == (@lost_disks().size > 0)

  if not @lost_disks().is_empty() { return none }
  audits = @map_stripes((stripe, data, parity) => stripe.audit(data, parity, original))
  Audit {
    is_as_written: original.size() == @stored_size and audits.all(audit => audit.is_as_written),
    parity_agrees: audits.all(audit => audit.parity_agrees),
  }
}

// Returns none if the block is lost.
pub fn DiskArray.block(self, team: Team, round: Round) -> List<u8>? {
  if @is_lost(team, round) { return none }
  @map_stripes((stripe, data, parity) => copy stripe.block(data, parity, team, round)).flatten()
}

fn DiskArray.all_rounds(self) -> List<Round> {
  List.filled_by(@league.round_count(), round => Round(round))
}

fn DiskArray.is_lost(self, team: Team, round: Round) -> Bool {
  @disks[round].lost_slots.has(layout.slot_of(@league, team, round))
}

fn DiskArray.mark_restored(edit self, step: Step) {
  _ = @disks[step.round].lost_slots.swap_remove(layout.slot_of(@league, step.team, step.round))
}

// How much of each block a stripe has. The last may have less.
fn stripe_width(league: League) -> Size {
  (stripe_parity_size / league.member_count() + 1).round_up(width_unit)
}

// How much data and parity a stripe of that width has.
fn stripe_sizes(league: League) -> (Size, Size) {
  width = stripe_width(league)
  (layout.data_block_count(league) * width, league.member_count() * width)
}

fn DiskArray.stripe_count(self) -> Int { @block_size.ceil_div(stripe_width(@league)) }

fn stripe_at(league: League, block_size: Size, number: Int) -> Stripe {
  width = stripe_width(league)
  Stripe {
    league,
    width: min(width, block_size - number * width),
    start: number * width * layout.data_block_count(league),
  }
}

// Calls `f` with each stripe, its data and its parity, on all cores.
inline fn DiskArray.edit_stripes(edit self, f: pure fn(Stripe, edit [u8], edit [u8])) {
  (data_size, parity_size) = stripe_sizes(@league)
  (league, block_size, count) = (@league, @block_size, @stripe_count())
  edit data = @data[..]
  edit parity = @parity[..]
  parallel.each_index(count, k => {
    stripe = stripe_at(league, block_size, k)
    f(stripe, edit data.chunk_up_to(k, data_size), edit parity.chunk_up_to(k, parity_size))
  })
}

inline fn DiskArray.map_stripes<T>(self, f: pure fn(Stripe, [u8], [u8]) -> T) -> List<T> {
  (data_size, parity_size) = stripe_sizes(@league)
  parallel.filled_by(@stripe_count(), k => {
    stripe = stripe_at(@league, @block_size, k)
    f(stripe, @data.chunk_up_to(k, data_size), @parity.chunk_up_to(k, parity_size))
  })
}
