// The simulated disks. Their bytes are kept in stripes, which are shared out among the cores.
part simulated_array_rules, proofs/simulated_array

import ./changes { Rebuild, Restore, Wipe, Write }
import ./layout
import ./league { League, Round, Team }
import ./source { Source }
import ./stripe { Audit, Stripe, others_give_block, same_cells, same_xor }
import ./striping { stripe_bytes, stripe_count, stripe_of }
import ./zigzag { Step, Unrecoverable }

// A smashed disk lacks every slot. They're only listed once its rescue begins, since a list of them
// can be far larger than the disk.
type Disk = smashed | lacking(Set<Int>)

fn Disk.lacks(self, slot: Int) -> Bool {
  match self {
    :smashed => true
    :lacking(slots) => slots.has(slot)
  }
}

fn Disk.is_whole(self) -> Bool { self is :lacking(slots) and slots.is_empty() }

fn Disk.lost_count(self, league: League) -> Int {
  match self {
    :smashed => layout.slots_per_disk(league)
    :lacking(slots) => slots.size
  }
}

// It can't be copied, so a command can't keep a spare from before the smash.
pub unique type DiskArray {
  pub readonly league: League,
  pub readonly block_size: Size,
  pub readonly stored_size: Size,
  disks: List<Disk>,
  bytes: List<u8>,  // Each stripe in turn.

  // Only proofs can read these two, and they take no room, so a rescue can't copy from them.
  pub readonly contents: ProofOnly<List<u8>>,
  written: ProofOnly<List<u8>>,  // What `bytes` was at first.
}
  claim @block_size == striping.block_size_for(@league, @stored_size)
  claim @bytes.size == layout.block_count(@league) * @block_size
    and striping.makes_equal_blocks(@league, @bytes.size)
  claim @disks.size == @league.round_count()
  claim every disk in @disks {
    if disk is :lacking(slots) {
      every slot in slots { 0 <= slot < layout.slots_per_disk(@league) }
    }
  }
  claim @contents.size == @stored_size and @written.size == @bytes.size
  claim striping.holds(@league, @written, @contents)
    and striping.has_right_parity(@league, @written)
  claim survivors_are_intact(@league, @disks, @bytes, @written)
  claim every method {
    @league == old @league and @contents == old @contents and @written == old @written
  }

// Deals the contents into equal blocks, a stripe at a time. Zeros pad the end.
pub fn DiskArray.new<S: Source + Copy>(league: League, contents: S) -> DiskArray {
  claim result.league == league and result.contents == contents.whole() and result.is_as_new()

  block_size = max(contents.size().ceil_div(layout.data_block_count(league)), 1)
  var bytes = List.filled(layout.block_count(league) * block_size, u8(0))
  striping.change_each(league, edit bytes, Write { contents })
  proof striping.stripes_hold_all(league, bytes, contents.whole())
  DiskArray {
    league,
    block_size,
    stored_size: contents.size(),
    disks: List.filled(league.round_count(), Disk.lacking(Set())),
    written: proof_only(bytes),
    contents: proof_only(contents.whole()),
    bytes,
  }
}

// Wipes a disk, so that nothing is left of what it held.
pub fn DiskArray.smash(edit self, round: Round) {
  claim every disk in 0..@league.round_count() {
    every slot in 0..layout.slots_per_disk(@league) {
      @lacks(disk, slot) == (disk == round or (old self).lacks(disk, slot))
    }
  }

  claim every disk in 0..@league.round_count() {
    @is_damaged(disk) == (disk == round or (old self).is_damaged(disk))
  }

  claim @is_blank(round)
  claim if not (old self).is_damaged(round) {
    @lost_total() == old @lost_total() + layout.slots_per_disk(@league)
  }

  spec before = self
  @disks[round] = :smashed
  striping.change_each(@league, edit @bytes, Wipe { round })
  proof wiping_spares_survivors(before, @disks, @bytes, round)
}

pub fn DiskArray.smash_all(edit self, rounds: [Round]) {
  proved require @is_whole(), @league.are_rounds_in_order(rounds)
  claim @lost_disks() == rounds
  claim @lost_block_count() == rounds.size * layout.slots_per_disk(@league)

  for done, round in rounds {
    invariant every disk: Round { @is_damaged(disk) == rounds[..done].has(disk) }
    invariant @lost_total() == done * layout.slots_per_disk(@league)

    @smash(round)
  }

  proof same_members_sorted(@lost_disks(), rounds, (a, b) => a < b)
}

pub fn DiskArray.lost_block_count(self) -> Int { @disks.sum(disk => disk.lost_count(@league)) }

// The disks that lack any of their blocks, in order.
pub fn DiskArray.lost_disks(self) -> List<Round> {
  claim every round: Round { result.has(round) == @is_damaged(round) }
  claim every i in 1..result.size { result[i - 1] < result[i] }

  @league.rounds().filter(round => not @disks[round].is_whole())
}

// The rounds in which a team lacks its block, in order.
pub fn DiskArray.lost_by(self, team: Team) -> List<Round> {
  claim every round: Round { result.has(round) == @lacks_block(team, round) }
  claim every i in 1..result.size { result[i - 1] < result[i] }
  claim every round: Round { (result == [round]) == @can_restore(Step { team, round }) }

  lost = @league.rounds().filter(round => @league.has_block(team, round) and @is_lost(team, round))
  prove every round: Round { (lost == [round]) == @can_restore(Step { team, round }) } by {
    only_round(self, team, lost, round)
  }

  lost
}

pub fn DiskArray.plan(self) -> List<Step> {
  claim fails == (@lost_disks().size > 2)
  claim if fails Unrecoverable { lost_disks } { lost_disks == @lost_disks() }
  claim if succeeds { zigzag.is_rescue(@league, @lost_disks(), result) }

  lost_disks = @lost_disks()

  // allow(slow-guard): it only loops over the lost disks, once for each rescue
  zigzag.plan(@league, lost_disks) else fail Unrecoverable { lost_disks }
}

// Restores every lost block, or else changes nothing.
pub fn DiskArray.rebuild(edit self) {
  claim fails == (old @lost_disks().size > 2)
  claim if fails { identical(self, old self) }
  claim if fails Unrecoverable { lost_disks } { lost_disks == @lost_disks() }
  claim if succeeds { @is_as_new() }

  plan = @plan()
  lost = @lost_disks()
  spec smashed = self
  striping.change_each(@league, edit @bytes, Rebuild { lost, plan })
  proof rebuilding_brings_all_back(smashed, @bytes, lost)
  for done, step in plan {
    invariant @league == smashed.league and @contents == smashed.contents
    invariant @written == smashed.written and identical(@bytes, @written)
    invariant every round in 0..@league.round_count() {
      every slot in 0..layout.slots_per_disk(@league) {
        if @lacks(round, slot) {
          lost.has(round) and not restores(@league, plan, done, round, slot)
        }
      }
    }

    mark_restored(@league, edit @disks, step)
  }

  proof plan_reaches_every_slot(@league, lost, plan)
  proof lacks_nothing(self)
}

// Restores the one block that a team lacks, as the XOR of its others.
pub fn DiskArray.restore(edit self, step: Step) {
  require @lost_by(step.team) == [step.round]
  claim every round in 0..@league.round_count() {
    every slot in 0..layout.slots_per_disk(@league) {
      @lacks(round, slot)
        == ((old self).lacks(round, slot)
          and not (round == step.round and slot == layout.slot_of(@league, step.team, step.round)))
    }
  }

  claim every round: Round {
    if @is_damaged(round) { (old self).is_damaged(round) }
  }

  spec before = self
  striping.change_each(@league, edit @bytes, Restore { step })
  mark_restored(@league, edit @disks, step)
  proof restoring_gives_block_back(before, @disks, @bytes, step)
}

// Whatever order the steps were taken in, there's always another until everything is back.
pub proof fn no_dead_end(array: DiskArray, lost: [Round], plan: [Step]) {
  require zigzag.is_rescue(array.league, lost, plan)
  require every round: Round {
    if array.is_damaged(round) { lost.has(round) }
  }

  require every step in plan { not array.can_restore(step) }
  claim array.is_as_new()

  first_steps_are_taken(array, lost, plan, plan.size)
  plan_reaches_every_slot(array.league, lost, plan)
  lacks_nothing(array)
  whole_is_as_new(array)
}

// Checks the disks against what was written to them. Returns none until all of them are whole.
pub fn DiskArray.audit<S: Source + Copy>(self, original: S) -> Audit? {
  require original.size() == @stored_size
  claim (result is none) == (@lost_disks().size > 0)
  claim if result is some(audit) {
    audit.is_as_written == @holds(original.whole()) and audit.parity_agrees == @has_right_parity()
  }

  if not @lost_disks().is_empty() { return none }
  striping.audit(@league, @bytes, original)
}

// Returns none if the block is lost.
pub fn DiskArray.block(self, team: Team, round: Round) -> List<u8>? {
  claim (result is none) == @lacks_block(team, round)
  claim if result is some(block) { striping.is_block(@league, @written, team, round, block) }

  if @is_lost(team, round) { return none }
  proof surviving_block_is_intact(self, team, round)
  striping.block(@league, @bytes, team, round)
}

fn DiskArray.is_lost(self, team: Team, round: Round) -> Bool {
  @disks[round].lacks(layout.slot_of(@league, team, round))
}

fn mark_restored(league: League, edit disks: [Disk], step: Step) {
  edit disk = disks[step.round]
  if disk is :smashed {
    disk = :lacking(Set.of(List.filled_by(layout.slots_per_disk(league), slot => slot)))
  }

  if edit disk is :lacking(slots) {
    _ = slots.swap_remove(layout.slot_of(league, step.team, step.round))
  }
}
