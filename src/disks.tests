import random
import ./helpers { league_of, small_primes }

// The disks as the spec describes them, a byte at a time, using none of the program's code.
fn plain_disks(prime: Int, contents: [u8]) -> List<List<u8>> {
  second_guest = prime - 1
  block_size = max(contents.size.ceil_div((prime - 1) * (prime - 2) / 2), 1)
  var parity = List.filled(prime, List.filled(block_size, u8(0)))
  var row = List.filled_by(prime, team => team), disks = List<List<u8>>(), next = 0
  for _ in 0..prime {
    var disk = List<u8>()
    for place in 1..=prime / 2 {
      (home, away) = (row[place], row[prime - place])
      if home == second_guest or away == second_guest { continue }
      for i in 0..block_size {
        byte = if next < contents.size { contents[next] } else { 0 }
        next += 1
        disk.push(byte)
        parity[home][i] ^= byte
        parity[away][i] ^= byte
      }
    }

    disks.push(disk)
    row.push(row.remove(0))
  }

  // In round r, the first guest meets team r.
  List.filled_by(prime, r => if r == second_guest { copy disks[r] } else { parity[r] + disks[r] })
}

fn DiskArray.images(self) -> List<List<u8>> { @disks.map(disk => disk.bytes) }

fn noise(size: Size) -> List<u8> {
  var rng = random.new(size)
  rng.bytes(size)
}

test "five disks, worked by hand" {
  // The matches are 2-3, 0-2, 1-3, 0-1, 0-3 and 1-2.
  array = DiskArray(league_of(5), [1, 2, 4, 8, 16, 32])
  expect array.images()
    == [[2 + 8 + 16, 1], [4 + 8 + 32, 2], [1 + 2 + 32, 4], [1 + 4 + 16, 8], [16, 32]]
}

test "writing matches the plain version, and reads back" (contents: List<u8>) {
  prime = each(small_primes)
  array = DiskArray(league_of(prime), contents)
  expect array.images() == plain_disks(prime, contents)
  expect array.read() == contents
  expect array.parity_agrees()
}

test "blocks that end around the edge of a window" {
  contents = noise(6 * each(window_size - 1, window_size, 2 * window_size + 1) - each(0, 5))
  array = DiskArray(league_of(5), contents)
  expect array.images() == plain_disks(5, contents)
  expect array.read() == contents
}

test "the parity check notices a flipped bit anywhere" {
  var array = DiskArray(league_of(7), noise(30))
  array.disks[each(0..7)].bytes[each(0..6)] ^= 0x10
  expect not array.parity_agrees()
}
