// Times a rescue of many megabytes, without narrating it.
import cores
import ./league { League, Round }
import ./outcome { Outcome }
import ./records
import ./simulated_array { DiskArray }
import ./wording

// No list could hold much more.
pub type Megabytes = Int where 1 <= it <= 100_000_000

pub fn run(league: League, megabytes: Megabytes, smashed: [Round]) -> Outcome {
  proved require league.are_rounds_in_order(smashed)
  claim DiskArray.rebuild called
  claim before DiskArray.rebuild(array) {
    array.league == league
      and array.stored_size == megabytes * 1_000_000
      and array.lost_disks() == smashed
  }

  claim (result == :unrecoverable) == (smashed.size > 2)
  claim before outcome.verify(array, original) {
    array.is_as_new() and array.contents == original.whole()
  }

  claim if result == :rescued { outcome.verify returned _ }

  cores.use_huge_pages()
  original = records.ledger(megabytes * 1_000_000)
  writing_began = Clock.monotonic()
  var array = DiskArray(league, original)
  Console.print(
    "Wrote {megabytes} MB of trophy records to {league.round_count()} disks in {time_since(writing_began)}."
  )

  // The report comes from the array, and not from what was asked for.
  array.smash_all(smashed)
  Console.print("Smashed {wording.disks(array.lost_disks())}.")
  blocks = array.lost_block_count().with_noun("block", "blocks")

  rescue_began = Clock.monotonic()
  array.rebuild() catch e {
    Console.print(wording.unrecoverable(e.lost_disks))
    return :unrecoverable
  }

  Console.print(
    "Rebuilt {blocks} of {array.block_size.with_noun("byte", "bytes")} in {time_since(rescue_began)}."
  )
  Console.print(outcome.verify(array, original))
  :rescued
}

fn time_since(start: MonotonicTime) -> Text {
  "{((Clock.monotonic() - start).float_seconds() * 1000.0).to_fixed(1)} ms"
}
