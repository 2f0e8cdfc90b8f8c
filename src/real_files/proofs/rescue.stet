// Why the sound disks' blocks are enough to bring a stored file back.
part of rescue

proof fn cell_survives(
  found: Survey,
  gathered: [u8],
  written: [u8],
  round: Round,
  slot: Int,
  i: Int,
) {
  spec stripe = found.label.stripe()
  spec slots = layout.slots_per_disk(stripe.league)

  require found.agrees_with(gathered), found.agrees_with(written)
  require round < stripe.league.round_count(), not found.lost.has(round)
  require 0 <= slot < slots, 0 <= i < stripe.width

  claim stripe.cell(written, round, slot, i) == stripe.cell(gathered, round, slot, i)

  lies_between(stripe.width, slot, i, 0, slots)
  size = found.label.blocks_size()
  at = slot * stripe.width + i
  prove 0 <= at < size
  prove (round * slots + slot) * stripe.width + i == round * size + at
  prove written.get(round * size + at) == gathered.get(round * size + at)
}

proof fn comes_back(
  found: Survey,
  gathered: [u8],
  rebuilt: [u8],
  contents: [u8],
  written: List<u8>,
  stored: [u8],
) {
  spec stripe = found.label.stripe()

  require found.agrees_with(gathered), stripe.is_rebuilt(gathered, rebuilt, found.lost)
  require contents.size == found.label.size, stripe.holds(rebuilt, contents)
  require found.agrees_with(written), is_stored(found.label, written, stored)

  claim identical(contents, stored)

  prove every round in 0..stripe.league.round_count() {
    every slot in 0..layout.slots_per_disk(stripe.league) {
      every i in 0..stripe.width {
        if not found.lost.has(round) {
          stripe.cell(written, round, slot, i) == stripe.cell(gathered, round, slot, i)
        }
      }
    }
  } by {
    cell_survives(found, gathered, written, round, slot, i)
  }

  // So the rebuild gives back what was written, and both files are read from the same places in it.
  prove rebuilt == written
}
