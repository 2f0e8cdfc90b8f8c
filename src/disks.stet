// The simulated disks, and the XOR code that's stored on them.
import ./layout
import ./league { League, Round, Team }
import ./tally { Tally, xor_into }
import ./zigzag { Step }

// Every step is run on this much of its blocks before any moves on. Each data block is read by both
// of its teams, and this way the second finds it in the cache.
const window_size = 8192

type Disk { bytes: List<u8>, lost_slots: Set<Int> = Set() }

pub data Unrecoverable { lost_disks: List<Round> }

pub type DiskArray {
  pub readonly league: League,
  pub readonly block_size: Size,
  pub readonly stored_size: Size,
  disks: List<Disk>,
}

// Cuts the contents into equal blocks, which fill the disks in order. Zeros pad the end.
pub fn DiskArray.new(league: League, contents: [u8]) -> DiskArray {
  block_size = max(contents.size.ceil_div(layout.data_block_count(league)), 1)
  disk_size = layout.slots_per_disk(league) * block_size
  var disks = List<Disk>(), rest = contents
  for round in 0..league.round_count() {
    var bytes = List.filled(disk_size, u8(0))
    start = layout.first_data_slot(league, round) * block_size
    share = rest.first_items(disk_size - start)
    bytes[start..start + share.size].copy_from(share)
    rest = rest[share.size..]
    disks.push(Disk { bytes })
  }

  var array = DiskArray { league, block_size, stored_size: contents.size, disks }
  array.run(List.filled_by(league.member_count(), team => {
    Step { team, round: league.parity_round(team) }
  }))

  array
}

// Swaps a disk for a blank one, so that nothing is left of what it held.
pub fn DiskArray.smash(edit self, round: Round) {
  slots = layout.slots_per_disk(@league)
  @disks[round] = Disk {
    bytes: List.filled(slots * @block_size, u8(0)),
    lost_slots: Set.of(List.filled_by(slots, slot => slot)),
  }
}

// The disks that lack any of their blocks, in order.
pub fn DiskArray.lost_disks(self) -> List<Round> {
  @all_rounds().filter(round => not @disks[round].lost_slots.is_empty())
}

// The rounds in which a team lacks its block, in order.
pub fn DiskArray.lost_by(self, team: Team) -> List<Round> {
  @all_rounds().filter(round => @league.has_block(team, round) and @block(team, round) is none)
}

pub fn DiskArray.plan(self) -> List<Step> {
  lost_disks = @lost_disks()

  // allow(slow-guard): it only loops over the lost disks, once for each rescue
  zigzag.plan(@league, lost_disks) else fail Unrecoverable { lost_disks }
}

// Restores every lost block, or else changes nothing.
pub fn DiskArray.rebuild(edit self) {
  claim fails == (old @lost_disks().size > 2)
  claim if fails { identical(self, old self) }

  @run(@plan())
}

// Restores the one block that a team lacks.
pub fn DiskArray.restore(edit self, step: Step) {
  require @lost_by(step.team) == [step.round]

  @run([step])
}

// Returns none until all of the disks are whole.
pub fn DiskArray.read(self) -> List<u8>? {
  claim (result is none) == (@lost_disks().size > 0)

  if not @lost_disks().is_empty() { return none }
  var contents = List<u8>()
  contents.reserve(@stored_size)
  for round, disk in @disks {
    start = layout.first_data_slot(@league, round) * @block_size
    contents.extend(disk.bytes[start..].first_items(@stored_size - contents.size))
  }

  contents
}

// Returns none if the block is lost.
pub fn DiskArray.block(self, team: Team, round: Round) -> [u8]? {
  slot = layout.slot_of(@league, team, round)
  if @disks[round].lost_slots.has(slot) { none } else { @slot_bytes(round, slot) }
}

// Works out all of the parity afresh. It goes disk by disk, where `run` goes team by team, so that
// one mistake is unlikely to fool both.
pub fn DiskArray.parity_agrees(self) -> Bool {
  var tally = Tally(@league, @block_size)
  for round, disk in @disks {
    tally.add_disk(round, disk.bytes[layout.first_data_slot(@league, round) * @block_size..])
  }

  fresh = tally.into_sums()
  for team in 0..@league.member_count() {
    stored = @block(team, @league.parity_round(team)) else return false
    if stored != fresh.chunk(team, @block_size) { return false }
  }

  true
}

fn DiskArray.all_rounds(self) -> List<Round> {
  List.filled_by(@league.round_count(), round => Round(round))
}

fn DiskArray.slot_bytes(self, round: Round, slot: Int) -> [u8] {
  @disks[round].bytes[slot * @block_size..(slot + 1) * @block_size]
}

// Sets each step's block to the XOR of its team's other blocks.
fn DiskArray.run(edit self, steps: [Step]) {
  var window = [u8(0); window_size]
  for from in 0..@block_size by window_size {
    size = min(window_size, @block_size - from)
    for step in steps {
      window[..size].fill(0)
      for round in 0..@league.round_count() {
        if round == step.round or not @league.has_block(step.team, round) { continue }
        at = @offset_of(step.team, round) + from
        xor_into(edit window[..size], @disks[round].bytes[at..at + size])
      }

      at = @offset_of(step.team, step.round) + from
      @disks[step.round].bytes[at..at + size].copy_from(window[..size])
    }
  }

  for step in steps {
    _ = @disks[step.round].lost_slots.swap_remove(layout.slot_of(@league, step.team, step.round))
  }
}

fn DiskArray.offset_of(self, team: Team, round: Round) -> Int {
  layout.slot_of(@league, team, round) * @block_size
}
