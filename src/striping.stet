// Cuts an array's bytes into stripes, and shares those out among the cores.
part striping_rules, proofs/striping

import parallel
import ./blocks { lies_between }
import ./layout
import ./league { League }
import ./source { Source }
import ./stripe { Audit, Stripe }
import ./tally { line_size }

// A stripe's parity takes up to this much, so that its tally stays in the nearest cache.
const stripe_parity_size = 8192

// A large league's stripes are this wide anyway, so that they hold whole records.
pub const min_width = 32

// A core takes many stripes at a time, since two that first touch one huge page both clear it.
const max_batch_size = 12_000_000
const batch_multiple = 4  // A few batches should still divide evenly among a few cores.

// How much of each block a stripe has. The last may have less.
pub fn stripe_width(league: League) -> Size {
  claim min_width <= result <= stripe_parity_size

  max(stripe_parity_size / league.member_count() / line_size * line_size, min_width)
}

pub fn stripe_size(league: League) -> Size { layout.block_count(league) * stripe_width(league) }

// Describes the stripe that has these bytes of the array.
fn stripe_at(league: League, offset: Int, size: Size) -> Stripe {
  blocks = layout.block_count(league)
  Stripe { league, width: size / blocks, start: offset / blocks * layout.data_block_count(league) }
}

// A change that's made to each stripe by itself.
pub trait Change {
  spec suits(self, _league: League) -> Bool { true }

  pure apply(self, stripe: Stripe, edit bytes: [u8])
    proved require @suits(stripe.league)
}

pub fn change_each<C: Change>(league: League, edit all: [u8], change: C) {
  proved require change.suits(league)

  batch_count = all.size.ceil_div(max_batch_size).round_up(batch_multiple)
  batch_size = all.size.ceil_div(batch_count).round_up(stripe_size(league))
  parallel.each_index(all.size.ceil_div(batch_size), number => {
    change_batch(league, number * batch_size, edit all.chunk_up_to(number, batch_size), change)
  })
}

// The batch is the array's bytes from `offset` on.
fn change_batch<C: Change>(league: League, offset: Int, edit batch: [u8], change: C) {
  proved require change.suits(league)

  size = stripe_size(league)
  for number in 0..batch.size.ceil_div(size) {
    edit bytes = batch.chunk_up_to(number, size)
    change.apply(stripe_at(league, offset + number * size, bytes.size), edit bytes)
  }
}

// Compares every byte with the original, and works out the parity afresh.
pub fn audit<S: Source + Copy>(league: League, all: [u8], original: S) -> Audit {
  spec contents = original.whole()
  proved require is_even(league, all.size),
    all.size == layout.block_count(league) * block_size_for(league, contents.size)
  claim result.is_as_written == holds(league, all, contents)
  claim result.parity_agrees == has_right_parity(league, all)

  count = all.size.ceil_div(stripe_size(league))
  prove count == stripe_count(league, all.size)
  audits = parallel.filled_by(count, number => audit_stripe(league, all, original, number))
  prove every number in 0..count {
    audits[number].is_as_written == stripe_holds(league, all, contents, number)
  }

  prove every number in 0..count {
    audits[number].parity_agrees
      == stripe_of(league, all.size, number).has_right_parity(bytes_of(league, all, number))
  }

  proof stripes_hold_all(league, all, contents)
  Audit {
    is_as_written: audits.all(audit => audit.is_as_written),
    parity_agrees: audits.all(audit => audit.parity_agrees),
  }
}

fn audit_stripe<S: Source + Copy>(league: League, all: [u8], original: S, number: Int) -> Audit {
  spec contents = original.whole()
  spec stripe = stripe_of(league, all.size, number)
  proved require is_even(league, all.size),
    all.size == layout.block_count(league) * block_size_for(league, contents.size)
  proved require 0 <= number < stripe_count(league, all.size)
  claim result.is_as_written == stripe.holds(bytes_of(league, all, number), contents)
  claim result.parity_agrees == stripe.has_right_parity(bytes_of(league, all, number))

  proof {
    stripe_fits(league, all.size, number)
    stripe_is_found(league, all.size, number)
    data_fits(league, all.size, contents.size, number)
  }

  bytes = all.chunk_up_to(number, stripe_size(league))
  prove bytes == bytes_of(league, all, number)
  found = stripe_at(league, number * stripe_size(league), bytes.size)
  prove found == stripe
  found.audit(bytes, original)
}

// Calls `f` with each stripe and its bytes.
pub inline fn map_each<T>(league: League, all: [u8], f: pure fn(Stripe, [u8]) -> T) -> List<T> {
  size = stripe_size(league)
  parallel.filled_by(all.size.ceil_div(size), number => {
    bytes = all.chunk_up_to(number, size)
    f(stripe_at(league, number * size, bytes.size), bytes)
  })
}
