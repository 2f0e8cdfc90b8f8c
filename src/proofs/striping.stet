// Why the stripes cover an array, with no gaps and no overlaps.
part of striping

// Both an array's bytes and its data are a whole number of columns, which have a byte of each
// block.
pub proof fn columns_of(league: League, size: Int, number: Int) {
  require makes_equal_blocks(league, size), 0 <= number

  spec columns = size / layout.block_count(league)
  claim size == columns * layout.block_count(league)
  claim (number < stripe_count(league, size)) == (number * stripe_width(league) < columns)
  claim (number < stripe_count(league, size)) == (number * stripe_size(league) < size)

  lies_between(stripe_size(league), number, 0, 0, stripe_count(league, size))
}

pub proof fn stripe_fits(league: League, size: Int, number: Int) {
  require makes_equal_blocks(league, size), 0 <= number < stripe_count(league, size)

  spec stripe = stripe_of(league, size, number)
  spec from = number * stripe_size(league)
  claim stripe.league == league and 0 <= from < size
  claim stripe.size() == min(stripe_size(league), size - from)
  claim stripe.start == number * stripe_width(league) * layout.data_block_count(league)
  claim stripe.width
    == min(stripe_width(league), size / layout.block_count(league) - number * stripe_width(league))

  columns_of(league, size, number)
  before = number * stripe_width(league)
  columns = size / layout.block_count(league)
  mul_nonnegative(before, layout.data_block_count(league))
  lies_between(layout.block_count(league), stripe_width(league), 0, 0, columns - before)
}

// A stripe's data is the contents from its start up to the next one's, or to their end.
pub proof fn data_fits(league: League, size: Int, data_size: Int, number: Int) {
  require makes_equal_blocks(league, size), 0 <= number < stripe_count(league, size), 0 <= data_size
  require size == layout.block_count(league) * block_size_for(league, data_size)

  spec stripe = stripe_of(league, size, number)
  spec per_stripe = layout.data_block_count(league) * stripe_width(league)
  claim stripe.start == number * per_stripe and stripe.start <= data_size
  claim min(stripe.data_size(), data_size - stripe.start)
    == min(per_stripe, data_size - stripe.start)

  stripe_fits(league, size, number)
  columns = block_size_for(league, data_size)
  prove size / layout.block_count(league) == columns
  mul_monotonic(number * stripe_width(league), columns - 1, layout.data_block_count(league))
  prove data_size <= columns * layout.data_block_count(league)
}

proof fn every_byte_has_a_stripe(league: League, size: Int, data_size: Int, at: Int) {
  require makes_equal_blocks(league, size), 0 <= at < data_size
  require size == layout.block_count(league) * block_size_for(league, data_size)

  spec number = at / (layout.data_block_count(league) * stripe_width(league))
  claim 0 <= number < stripe_count(league, size)

  columns_of(league, size, number)
  columns = block_size_for(league, data_size)
  prove size / layout.block_count(league) == columns
  prove data_size <= columns * layout.data_block_count(league)
}

spec fn stripe_holds(league: League, all: [u8], contents: [u8], number: Int) -> Bool {
  stripe_of(league, all.size, number).holds(stripe_bytes(league, all, number), contents)
}

proof fn stripe_reads_back(league: League, all: [u8], contents: [u8], number: Int) {
  require makes_equal_blocks(league, all.size), 0 <= number < stripe_count(league, all.size)
  require all.size == layout.block_count(league) * block_size_for(league, contents.size)

  spec per_stripe = layout.data_block_count(league) * stripe_width(league)
  spec from = number * per_stripe
  claim stripe_holds(league, all, contents, number)
    == every at in from..min(from + per_stripe, contents.size) {
      0 <= at and read_back(league, all, at) == contents[at]
    }

  data_fits(league, all.size, contents.size, number)
  stripe = stripe_of(league, all.size, number)
  prove every at in from..from + per_stripe {
    read_back(league, all, at)
      == stripe_bytes(league, all, number).get(stripe.position_of(at - from))
  } by {
    prove at / per_stripe == number
  }

  prove every offset in 0..per_stripe {
    read_back(league, all, from + offset)
      == stripe_bytes(league, all, number).get(stripe.position_of(offset))
  }
}

// The array holds the contents just when each stripe holds its part.
pub proof fn stripes_hold_all(league: League, all: [u8], contents: [u8]) {
  require makes_equal_blocks(league, all.size)
  require all.size == layout.block_count(league) * block_size_for(league, contents.size)

  spec count = stripe_count(league, all.size)
  claim holds(league, all, contents) == every number in 0..count {
    stripe_of(league, all.size, number).holds(stripe_bytes(league, all, number), contents)
  }

  if holds(league, all, contents) {
    prove every number in 0..count { stripe_holds(league, all, contents, number) }
  }

  if every number in 0..count { stripe_holds(league, all, contents, number) } {
    prove every at in 0..contents.size { read_back(league, all, at) == contents[at] } by {
      every_byte_has_a_stripe(league, all.size, contents.size, at)
      stripe_reads_back(
        league,
        all,
        contents,
        at / (layout.data_block_count(league) * stripe_width(league)),
      )
    }
  }
}

// Whether the first `done` stripes of a batch have been changed, and the rest of it hasn't. The
// batch begins with stripe `first` of an array of `size` bytes.
spec fn is_under_way<C: Change>(
  change: C,
  league: League,
  size: Int,
  first: Int,
  before: [u8],
  after: [u8],
  done: Int,
) -> Bool {
  before.size == after.size
    and (every number in 0..min(done, stripe_count(league, before.size)) {
      change.is_made(
        stripe_of(league, size, first + number),
        stripe_bytes(league, before, number),
        stripe_bytes(league, after, number),
      )
    })
    and every at in 0..before.size { at < done * stripe_size(league) or before[at] == after[at] }
}

proof fn earlier_stripe_stays(league: League, a: [u8], b: [u8], number: Int, done: Int) {
  require a.size == b.size, 0 <= number < done
  require every at in 0..min(done * stripe_size(league), a.size) { a[at] == b[at] }
  claim identical(stripe_bytes(league, a, number), stripe_bytes(league, b, number))
}

proof fn stripe_of_batch(league: League, all: [u8], first: Int, count: Int, number: Int) {
  spec from = first * stripe_size(league)
  spec to = min((first + count) * stripe_size(league), all.size)

  require 0 <= from <= to, first <= number < min(first + count, stripe_count(league, all.size))

  claim number - first < stripe_count(league, to - from)
  claim identical(
    stripe_bytes(league, all[from..to], number - first),
    stripe_bytes(league, all, number),
  )

  mul_monotonic(first, number, stripe_size(league))
  mul_monotonic(number + 1, first + count, stripe_size(league))
  mul_monotonic(number, stripe_count(league, all.size) - 1, stripe_size(league))
  lies_between(stripe_size(league), number - first, 0, 0, stripe_count(league, to - from))
}

// A batch of `count` stripes takes the change that much further.
proof fn batch_goes_on<C: Change>(
  change: C,
  league: League,
  original: [u8],
  before: [u8],
  after: [u8],
  first: Int,
  count: Int,
) {
  spec size = original.size
  spec from = first * stripe_size(league)
  spec to = min((first + count) * stripe_size(league), size)

  require 0 <= first, 0 <= count, 0 <= from <= to, after.size == size
  require is_under_way(change, league, size, 0, original, before, first)
  require every at in 0..size { from <= at < to or before[at] == after[at] }
  require is_under_way(
    change,
    league,
    size,
    first,
    before[from..to],
    after[from..to],
    stripe_count(league, to - from),
  )

  claim is_under_way(change, league, size, 0, original, after, first + count)

  prove every number in 0..min(first + count, stripe_count(league, size)) {
    change.is_made(
      stripe_of(league, size, number),
      stripe_bytes(league, original, number),
      stripe_bytes(league, after, number),
    )
  } by {
    if number < first {
      earlier_stripe_stays(league, before, after, number, first)
    } else {
      stripe_of_batch(league, original, first, count, number)
      stripe_of_batch(league, after, first, count, number)
    }
  }
}

proof fn stripe_goes_on<C: Change>(
  change: C,
  league: League,
  size: Int,
  first: Int,
  original: [u8],
  before: [u8],
  after: [u8],
  done: Int,
) {
  spec from = done * stripe_size(league)
  spec to = min(from + stripe_size(league), original.size)

  require 0 <= done, 0 <= from <= to, after.size == original.size
  require is_under_way(change, league, size, first, original, before, done)
  require every at in 0..after.size { from <= at < to or before[at] == after[at] }
  require change.is_made(stripe_of(league, size, first + done), before[from..to], after[from..to])

  claim is_under_way(change, league, size, first, original, after, done + 1)

  prove identical(before[from..to], stripe_bytes(league, original, done))
  prove every number in 0..done {
    identical(stripe_bytes(league, before, number), stripe_bytes(league, after, number))
  }
}

// A batch's stripes are whole ones of the array.
proof fn batch_fits(league: League, size: Int, first: Int, count: Int, number: Int) {
  spec batch_size = min(count * stripe_size(league), size - first * stripe_size(league))

  require 0 <= first, 0 <= number < stripe_count(league, batch_size)

  claim first + number < stripe_count(league, size)
  claim min(stripe_size(league), batch_size - number * stripe_size(league))
    == min(stripe_size(league), size - (first + number) * stripe_size(league))

  mul_monotonic(number, stripe_count(league, batch_size) - 1, stripe_size(league))
  lies_between(stripe_size(league), number, 0, 0, count)
  lies_between(stripe_size(league), first + number, 0, 0, stripe_count(league, size))
}

proof fn batches_cover<C: Change>(change: C, league: League, before: [u8], after: [u8], done: Int) {
  require is_under_way(change, league, before.size, 0, before, after, done),
    before.size <= done * stripe_size(league)
  claim every number in 0..stripe_count(league, before.size) {
    change.is_made(
      stripe_of(league, before.size, number),
      stripe_bytes(league, before, number),
      stripe_bytes(league, after, number),
    )
  }

  lies_between(stripe_size(league), stripe_count(league, before.size) - 1, 0, 0, done)
}

// Every byte of an array is in one of its stripes.
pub proof fn stripes_cover(league: League, a: [u8], b: [u8]) {
  require a.size == b.size,
    every number in 0..stripe_count(league, a.size) {
      stripe_bytes(league, a, number) == stripe_bytes(league, b, number)
    }

  claim identical(a, b)

  size = stripe_size(league)
  prove every at in 0..a.size { a[at] == b[at] } by {
    prove stripe_bytes(league, a, at / size).get(at % size) == a[at]
  }
}
