// Why the stripes cover an array, with no gaps and no overlaps.
part of striping

// Both an array's bytes and its data are a whole number of columns, which have a byte of each
// block.
proof fn columns_of(league: League, size: Int, number: Int) {
  require is_even(league, size), 0 <= number

  spec columns = size / layout.block_count(league)
  claim size == columns * layout.block_count(league)
  claim (number < stripe_count(league, size)) == (number * stripe_width(league) < columns)
  claim (number < stripe_count(league, size)) == (number * stripe_size(league) < size)

  lies_between(layout.block_count(league), number * stripe_width(league), 0, 0, columns)
  lies_between(stripe_size(league), number, 0, 0, stripe_count(league, size))
}

pub proof fn stripe_fits(league: League, size: Int, number: Int) {
  require is_even(league, size), 0 <= number < stripe_count(league, size)

  spec stripe = stripe_of(league, size, number)
  spec from = number * stripe_size(league)
  claim stripe.league == league and 0 <= from < size
  claim stripe.size() == min(stripe_size(league), size - from)
  claim stripe.start == number * stripe_width(league) * layout.data_block_count(league)
  claim stripe.width
    == min(stripe_width(league), size / layout.block_count(league) - number * stripe_width(league))

  columns_of(league, size, number)
  before = number * stripe_width(league)
  columns = size / layout.block_count(league)
  mul_monotonic(layout.data_block_count(league), layout.block_count(league), before)
  mul_nonnegative(before, layout.data_block_count(league))
  lies_between(layout.block_count(league), stripe_width(league), 0, 0, columns - before)
}

// The code finds the stripe that the rules describe.
proof fn stripe_is_found(league: League, size: Int, number: Int) {
  require is_even(league, size), 0 <= number < stripe_count(league, size)

  spec stripe = stripe_of(league, size, number)
  spec from = number * stripe_size(league)
  spec blocks = layout.block_count(league)
  claim stripe.width == min(stripe_size(league), size - from) / blocks
  claim stripe.start == from / blocks * layout.data_block_count(league)

  stripe_fits(league, size, number)
  prove from / blocks == number * stripe_width(league)
  prove stripe.size() / blocks == stripe.width
}

// A stripe's data is the contents from its start up to the next one's, or to their end.
pub proof fn data_fits(league: League, size: Int, data_size: Int, number: Int) {
  require is_even(league, size), 0 <= number < stripe_count(league, size), 0 <= data_size
  require size == layout.block_count(league) * block_size_for(league, data_size)

  spec stripe = stripe_of(league, size, number)
  spec per_stripe = layout.data_block_count(league) * stripe_width(league)
  claim stripe.start == number * per_stripe and stripe.start <= data_size
  claim min(stripe.data_size(), data_size - stripe.start)
    == min(per_stripe, data_size - stripe.start)

  stripe_fits(league, size, number)
  columns_of(league, size, number)
  columns = block_size_for(league, data_size)
  prove size / layout.block_count(league) == columns
  mul_monotonic(number * stripe_width(league), columns - 1, layout.data_block_count(league))
  prove data_size <= columns * layout.data_block_count(league)
}

proof fn every_byte_has_a_stripe(league: League, size: Int, data_size: Int, at: Int) {
  require is_even(league, size), 0 <= at < data_size
  require size == layout.block_count(league) * block_size_for(league, data_size)

  spec number = at / (layout.data_block_count(league) * stripe_width(league))
  claim 0 <= number < stripe_count(league, size)

  prove 0 <= number
  columns_of(league, size, number)
  columns = block_size_for(league, data_size)
  prove size / layout.block_count(league) == columns
  prove data_size <= columns * layout.data_block_count(league)
  lies_between(layout.data_block_count(league), number * stripe_width(league), 0, 0, columns)
}

spec fn stripe_holds(league: League, all: [u8], contents: [u8], number: Int) -> Bool {
  stripe_of(league, all.size, number).holds(bytes_of(league, all, number), contents)
}

proof fn stripe_reads_back(league: League, all: [u8], contents: [u8], number: Int) {
  require is_even(league, all.size), 0 <= number < stripe_count(league, all.size)
  require all.size == layout.block_count(league) * block_size_for(league, contents.size)

  spec per_stripe = layout.data_block_count(league) * stripe_width(league)
  spec from = number * per_stripe
  claim stripe_holds(league, all, contents, number)
    == every at in from..min(from + per_stripe, contents.size) {
      0 <= at and read_back(league, all, at) == contents[at]
    }

  data_fits(league, all.size, contents.size, number)
  stripe = stripe_of(league, all.size, number)
  prove every at in from..from + per_stripe {
    read_back(league, all, at) == bytes_of(league, all, number).get(stripe.position_of(at - from))
  } by {
    prove at / per_stripe == number
    prove at % per_stripe == at - from
  }

  prove every offset in 0..per_stripe {
    read_back(league, all, from + offset)
      == bytes_of(league, all, number).get(stripe.position_of(offset))
  }
}

// The array holds the contents just when each stripe holds its part.
pub proof fn stripes_hold_all(league: League, all: [u8], contents: [u8]) {
  require is_even(league, all.size)
  require all.size == layout.block_count(league) * block_size_for(league, contents.size)

  spec count = stripe_count(league, all.size)
  claim holds(league, all, contents) == every number in 0..count {
    stripe_of(league, all.size, number).holds(bytes_of(league, all, number), contents)
  }

  if holds(league, all, contents) {
    prove every number in 0..count { stripe_holds(league, all, contents, number) } by {
      stripe_reads_back(league, all, contents, number)
    }
  }

  if every number in 0..count { stripe_holds(league, all, contents, number) } {
    prove every at in 0..contents.size { read_back(league, all, at) == contents[at] } by {
      every_byte_has_a_stripe(league, all.size, contents.size, at)
      stripe_reads_back(
        league,
        all,
        contents,
        at / (layout.data_block_count(league) * stripe_width(league)),
      )
    }
  }
}
