// Cuts an array's bytes into stripes, and shares those out among the cores.
part striping_rules, proofs/striping

import parallel
import ./blocks { lies_between }
import ./layout
import ./league { League, Round, Team }
import ./source { Source }
import ./stripe { Audit, Stripe, block_in }
import ./tally { line_size }

// A stripe's parity takes up to this much, so that its tally stays in the nearest cache.
const stripe_parity_size = 8192

// A large league's stripes are this wide anyway, so that they hold whole records.
pub const min_width = 32

// A core takes many stripes at a time, since two that first touch one huge page both clear it.
const max_batch_size = 12_000_000
const batch_multiple = 4  // A few batches should still divide evenly among a few cores.

// How much of each block a stripe has. The last may have less.
pub fn stripe_width(league: League) -> Size {
  claim min_width <= result <= stripe_parity_size

  max(stripe_parity_size / league.member_count() / line_size * line_size, min_width)
}

pub fn stripe_size(league: League) -> Size { layout.block_count(league) * stripe_width(league) }

// Describes one of the stripes of an array of `total` bytes.
fn stripe_at(league: League, total: Size, number: Int) -> Stripe {
  proved require makes_equal_blocks(league, total), 0 <= number < stripe_count(league, total)
  claim result == stripe_of(league, total, number)

  before = number * stripe_width(league)
  width = min(stripe_width(league), total / layout.block_count(league) - before)
  Stripe { league, width, start: before * layout.data_block_count(league) }
}

// A change that's made to each stripe by itself.
pub trait Change {
  spec suits(self, _league: League) -> Bool { true }

  // What the change does to a stripe.
  spec is_made(self, stripe: Stripe, before: [u8], after: [u8]) -> Bool

  pure apply(self, stripe: Stripe, edit bytes: [u8])
    proved require @suits(stripe.league)
    claim @is_made(stripe, old bytes, bytes)
}

// However the stripes are batched, the change is made to each of them, and nothing else happens to
// it.
pub fn change_each<C: Change>(league: League, edit all: [u8], change: C) {
  proved require change.suits(league), makes_equal_blocks(league, all.size)
  claim every number in 0..stripe_count(league, all.size) {
    change.is_made(
      stripe_of(league, all.size, number),
      stripe_bytes(league, old all, number),
      stripe_bytes(league, all, number),
    )
  }

  total = all.size
  batch_count = total.ceil_div(max_batch_size).round_up(batch_multiple)
  per_batch = total.ceil_div(batch_count).ceil_div(stripe_size(league))
  batch_size = per_batch * stripe_size(league)
  spec original = all
  batches = total.ceil_div(batch_size)
  parallel.each_index(batches, number => {
    invariant is_under_way(change, league, total, 0, original, all, number * per_batch)

    spec before = all
    change_batch(
      league,
      total,
      number * per_batch,
      per_batch,
      edit all.chunk_up_to(number, batch_size),
      change,
    )
    proof batch_goes_on(change, league, original, before, all, number * per_batch, per_batch)
  })

  proof batches_cover(change, league, original, all, batches * per_batch)
}

// The batch has up to `count` stripes from `first` on, in an array of `total` bytes.
fn change_batch<C: Change>(
  league: League,
  total: Size,
  first: Size,
  count: Size,
  edit batch: [u8],
  change: C,
) {
  proved require change.suits(league), makes_equal_blocks(league, total)
  proved require batch.size == min(count * stripe_size(league), total - first * stripe_size(league))
  claim is_under_way(
    change,
    league,
    total,
    first,
    old batch,
    batch,
    stripe_count(league, batch.size),
  )

  size = stripe_size(league)
  spec original = batch
  stripes = batch.size.ceil_div(size)
  prove stripes == stripe_count(league, batch.size)
  for number in 0..stripes {
    // The earlier stripes have been changed, and the later ones haven't been touched.
    invariant is_under_way(change, league, total, first, original, batch, number)

    spec before = batch
    proof batch_fits(league, total, first, count, number)
    change.apply(stripe_at(league, total, first + number), edit batch.chunk_up_to(number, size))
    proof stripe_goes_on(change, league, total, first, original, before, batch, number)
  }
}

// Compares every byte with the original, and works out the parity afresh.
pub fn audit<S: Source + Copy>(league: League, all: [u8], original: S) -> Audit {
  spec contents = original.whole()
  proved require makes_equal_blocks(league, all.size),
    all.size == layout.block_count(league) * block_size_for(league, contents.size)
  claim result.is_as_written == holds(league, all, contents)
  claim result.parity_agrees == has_right_parity(league, all)

  count = all.size.ceil_div(stripe_size(league))
  prove count == stripe_count(league, all.size)
  audits = parallel.filled_by(count, number => audit_stripe(league, all, original, number))

  proof stripes_hold_all(league, all, contents)
  Audit {
    is_as_written: audits.all(audit => audit.is_as_written),
    parity_agrees: audits.all(audit => audit.parity_agrees),
  }
}

fn audit_stripe<S: Source + Copy>(league: League, all: [u8], original: S, number: Int) -> Audit {
  spec contents = original.whole()
  spec stripe = stripe_of(league, all.size, number)
  proved require makes_equal_blocks(league, all.size),
    all.size == layout.block_count(league) * block_size_for(league, contents.size)
  proved require 0 <= number < stripe_count(league, all.size)
  claim result.is_as_written == stripe.holds(stripe_bytes(league, all, number), contents)
  claim result.parity_agrees == stripe.has_right_parity(stripe_bytes(league, all, number))

  proof {
    stripe_fits(league, all.size, number)
    data_fits(league, all.size, contents.size, number)
  }

  bytes = all.chunk_up_to(number, stripe_size(league))
  stripe_at(league, all.size, number).audit(bytes, original)
}

// Gathers a team's block from every stripe.
pub fn block(league: League, all: [u8], team: Team, round: Round) -> List<u8> {
  require round < league.round_count(), league.has_block(team, round)
  proved require makes_equal_blocks(league, all.size)
  claim is_block(league, all, team, round, result)

  width = stripe_width(league)
  count = all.size.ceil_div(stripe_size(league))
  var gathered = List<u8>()
  for number in 0..count {
    invariant gathered.size == min(number * width, all.size / layout.block_count(league))

    proof stripe_fits(league, all.size, number)
    stripe = stripe_at(league, all.size, number)
    bytes = all.chunk_up_to(number, stripe_size(league))
    prove identical(bytes, stripe_bytes(league, all, number))
    piece = block_in(bytes, stripe, team, round)
    prove every i in 0..stripe.width { piece[i] == stripe.byte_of(bytes, team, round, i) }
    prove every at in number * width..number * width + stripe.width {
      piece[at - number * width] == block_byte(league, all, team, round, at)
    } by {
      prove at / width == number
      prove at % width == at - number * width
    }

    gathered.extend(piece)
  }

  proof columns_of(league, all.size, count)
  gathered
}
