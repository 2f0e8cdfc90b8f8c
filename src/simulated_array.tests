import random
import runtime
import sim
import tasks
import ./helpers { bytes_of, league_of, noise, plain_stripe, small_primes }
import ./outcome
import ./records
import ./source { Given }
import ./striping { min_width, stripe_size, stripe_width }

const sound = Audit { is_as_written: true, parity_agrees: true }

// Each stripe is written as an array of its own would be.
fn plain_disks(prime: Int, contents: [u8]) -> List<List<List<u8>>> {
  if contents.is_empty() { return [plain_stripe(prime, contents)] }
  size = (prime - 1) * (prime - 2) / 2 * stripe_width(league_of(prime))
  contents.chunks(size).map(share => plain_stripe(prime, share))
}

// What each disk holds of each stripe, whether or not it's lost.
fn DiskArray.images(self) -> List<List<List<u8>>> {
  @bytes.chunks(stripe_size(@league)).map(stripe => {
    stripe.chunks(stripe.size / @league.prime).map(disk => copy disk)
  })
}

test "five disks, worked by hand" {
  // The matches are 2-3, 0-2, 1-3, 0-1, 0-3 and 1-2.
  array = DiskArray(league_of(5), Given([1, 2, 4, 8, 16, 32]))
  expect array.images()
    == [[[2 + 8 + 16, 1], [4 + 8 + 32, 2], [1 + 2 + 32, 4], [1 + 4 + 16, 8], [16, 32]]]
}

test "writing matches the plain version, and reads back" (contents: List<u8>) {
  prime = each(small_primes)
  array = DiskArray(league_of(prime), Given(contents))
  expect array.images() == plain_disks(prime, contents)
  expect array.audit(Given(contents)) == sound
}

test "blocks that end around the edge of a stripe" {
  league = league_of(each(5, 7))
  width = stripe_width(league)
  block_size = each(width - 1, width, 2 * width + 1)
  contents = noise(layout.data_block_count(league) * block_size - each(0, 5))
  expected = plain_disks(league.prime, contents)
  var array = DiskArray(league, Given(contents))
  expect array.images() == expected
  expect array.audit(Given(contents)) == sound

  array.smash(1)
  array.smash(3)
  array.rebuild()
  expect array.images() == expected
}

test "the audit notices a flipped bit anywhere" {
  var array = DiskArray(league_of(7), Given(noise(30)))
  round = each(0..7)
  at = each(0..6)
  array.bytes.chunk(round, 6)[at] ^= 0x10
  is_in_parity = round < 6 and at < 2
  expect array.audit(Given(noise(30)))
    == Audit { is_as_written: is_in_parity, parity_agrees: false }
}

test "the audit covers both ends of every stripe" {
  league = league_of(5)
  contents = noise(6 * (2 * stripe_width(league) + 1))
  var array = DiskArray(league, Given(contents))
  edit bytes = array.bytes.chunk_up_to(each(0..3), stripe_size(league))
  at = each(0, bytes.size - 1)
  bytes[at] ^= 1
  expect array.audit(Given(contents)) == Audit { is_as_written: at == 0, parity_agrees: false }
}

test "the audit reaches the last record of a few megabytes" {
  set_time_limit(120s)
  league = league_of(7)
  stripe_count = 150
  original = records.ledger(stripe_count * layout.data_block_count(league) * stripe_width(league))
  var array = DiskArray(league, original)
  expect original.size() > 3_000_000 and array.audit(original) == sound

  // The last disk has no parity, so each stripe ends with a record.
  for number in [stripe_count / 2, stripe_count] {
    array.bytes[number * stripe_size(league) - 1] ^= 1
    expect array.audit(original) == Audit { is_as_written: false, parity_agrees: false }
    array.bytes[number * stripe_size(league) - 1] ^= 1
  }
}

test "the audit notices other records, even with the right parity" {
  array = DiskArray(league_of(5), Given([1, 2, 3]))
  expect array.audit(Given([1, 2, 4])) == Audit { is_as_written: false, parity_agrees: true }
}

// The two disks may be the same one, which covers a single loss.
fn check_every_loss(prime: Int, contents: [u8]) {
  expected = plain_disks(prime, contents)
  var array = DiskArray(league_of(prime), Given(contents))
  for first in 0..prime {
    for second in first..prime {
      array.smash(first)
      array.smash(second)
      expect array.audit(Given(contents)) is none
      array.rebuild()
      expect array.images() == expected
      expect array.audit(Given(contents)) == sound
    }
  }
}

test "any two disks come back, in each league" {
  prime = each(3, 5, 7, 11, 13, 17, 19, 23)
  check_every_loss(prime, noise(prime * prime))
}

test "any two disks come back, whatever they hold" (contents: List<u8>) {
  check_every_loss(each(3, 5, 7), contents)
}

fn check_ledger(prime: Int, size: Size, lost: [Int]) {
  original = records.ledger(size)
  expected = plain_disks(prime, bytes_of(original))
  var array = DiskArray(league_of(prime), original)
  expect array.images() == expected

  for round in lost {
    array.smash(round)
    expect array.images().all(stripe => stripe[round].all(byte => byte == 0))
  }

  array.rebuild()
  expect array.images() == expected
  expect array.audit(original) == sound
}

test "records come back from several stripes" (extra: u16, first: u8, second: u8) {
  prime = each(3, 7, 11)
  one_stripe = layout.data_block_count(league_of(prime)) * stripe_width(league_of(prime))
  check_ledger(prime, one_stripe + extra / 8, [first % prime, second % prime])
}

test "records come back when each batch has several stripes" {
  check_ledger(5, 6 * 10 * stripe_width(league_of(5)) + 7, [0, 4])
}

test "records come back in a league with the narrowest stripes" {
  league = league_of(131)
  expect stripe_width(league) == min_width
  check_ledger(131, layout.data_block_count(league) * (min_width + 3) - 1000, [40, 130])
}

test "a block is gathered from every stripe, and restored in each" {
  contents = noise(2 * stripe_width(league_of(3)) + 1)
  var array = DiskArray(league_of(3), Given(contents))
  array.smash(2)
  array.restore(Step { team: 0, round: 2 })
  expect array.block(0, 2) == contents
}

test "nothing is left of a smashed disk" {
  var array = DiskArray(league_of(5), Given(noise(12)))
  array.smash(2)
  expect array.images()[0][2] == [0, 0, 0, 0]
  expect array.block(2, 2) is none and array.block(1, 2) is none and array.block(3, 2) is none
}

test "a rescue never reads a block that's still lost" {
  contents = noise(45)
  var array = DiskArray(league_of(7), Given(contents))
  for round in [each(0..7), each(0..7)] {
    array.smash(round)
    array.bytes.chunk(round, 9).copy_from(noise(9))
  }

  array.rebuild()
  expect array.images() == plain_disks(7, contents)
}

test "the plan can be followed a block at a time" {
  contents = noise(45)
  var array = DiskArray(league_of(7), Given(contents))
  array.smash(each(0..7))
  array.smash(each(0..7))
  for step in array.plan() {
    expect array.audit(Given(contents)) is none
    array.restore(step)
  }

  expect array.images() == plain_disks(7, contents)
  expect array.audit(Given(contents)) == sound
}

test "any third loss is unrecoverable" {
  prime = each(3, 5, 7)
  lost = Set.of([Round(each(0..prime)), each(0..prime), each(0..prime)]).keys()
  if lost.size < 3 { return }
  contents = noise(45)
  var array = DiskArray(league_of(prime), Given(contents))
  for round in lost { array.smash(round) }
  expect array.rebuild() fails Unrecoverable { lost_disks: lost.sorted() }
  expect array.audit(Given(contents)) is none
}

test "losing every disk is reported, in little more memory than the disks hold" {
  league = league_of(1009)
  limits = tasks.Limits { memory: 4 * layout.block_count(league) }  // Each block has one byte.
  tasks.isolated(limits, f: () => {
    var array = DiskArray(league, records.ledger(1000))
    lost = array.league.rounds()
    array.smash_all(lost)
    expect array.rebuild() fails Unrecoverable { lost_disks: lost }
  })
}

// An array grows as the square of the prime, and all that's kept beside it only as the prime.
test "whatever is lost, a run takes the disks' room and a little for each" (seed: u64) {
  var rng = random.new(seed)
  league = league_of([101, 211, 307][rng.below(3)])
  original = records.ledger(rng.below(50_000))
  block_size = original.size() / layout.data_block_count(league) + 1
  limits = tasks.Limits { memory: layout.block_count(league) * block_size + 512 * league.prime }

  var rounds = List.filled_by(league.prime, round => Round(round))
  rng.shuffle(edit rounds)
  lost = rounds[..rng.below(each(4, league.prime + 1))].sorted()
  tasks.isolated(limits, f: () => {
    var array = DiskArray(league, original)
    array.smash_all(lost)
    expect array.lost_block_count() == lost.size * (league.prime - 1) / 2
    if lost.size > 2 {
      expect array.rebuild() fails Unrecoverable { lost_disks: lost }
    } else {
      array.rebuild()
      expect array.audit(original) == sound
    }
  })
}

// What `outcome.verify` says, or else its panic. It's tested here, where the disks can be damaged.
fn verdict(array: DiskArray, original: records.Ledger) -> Text {
  sim.allow_panics(1)
  tasks.isolated(() => outcome.verify(array, original)) catch _ {
    stop = runtime.last_stop() else panic("it was stopped")
    "panic: {stop.message}"
  }
}

test "a rescue is refused if the records are wrong, or the parity is, or both" {
  (flips, expected) = each(
    (List<Int>(), "All 6 bytes are as written, and parity agrees with a fresh count."),
    ([9, 2, 4], "panic: the rescue changed the records"),  // Match 1-2, and both teams' parity.
    ([2], "panic: the rescue left wrong parity"),
    ([9], "panic: the rescue changed the records"),
  )
  var array = DiskArray(league_of(5), records.ledger(6))
  for at in flips { array.bytes[at] ^= 1 }
  expect verdict(array, records.ledger(6)) == expected
}

test "a rescue is refused while a block is still lost" {
  var array = DiskArray(league_of(5), records.ledger(6))
  array.smash(0)
  array.restore(array.plan()[0])
  expect verdict(array, records.ledger(6)) == "panic: the rescue left a block out"
}
