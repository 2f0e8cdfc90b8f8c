import random
import ./league { League }
import ./real_files/disk_file { max_disks }
import ./real_files/survey { DiskFile }
import ./real_files/volume { Volume }
import ./source { Source }

pub const small_primes = [3, 5, 7, 11, 13]

pub fn league_of(prime: Int) -> League { League.of(prime) else panic("not an odd prime") }

pub fn noise(size: Size) -> List<u8> {
  var rng = random.new(size)
  rng.bytes(size)
}

pub fn bytes_of<S: Source>(take contents: S) -> List<u8> {
  var bytes = List.filled(contents.size(), u8(0))
  contents.fill(0, edit bytes)
  bytes
}

// The disks as the spec describes them, a byte at a time, using none of the program's code.
pub fn plain_stripe(prime: Int, contents: [u8]) -> List<List<u8>> {
  second_guest = prime - 1
  block_size = max(contents.size.ceil_div((prime - 1) * (prime - 2) / 2), 1)
  var parity = List.filled(prime, List.filled(block_size, u8(0)))
  var row = List.filled_by(prime, team => team), disks = List<List<u8>>(), next = 0
  for _ in 0..prime {
    var disk = List<u8>()
    for place in 1..=prime / 2 {
      (home, away) = (row[place], row[prime - place])
      if home == second_guest or away == second_guest { continue }
      for i in 0..block_size {
        byte = if next < contents.size { contents[next] } else { 0 }
        next += 1
        disk.push(byte)
        parity[home][i] ^= byte
        parity[away][i] ^= byte
      }
    }

    disks.push(disk)
    row.push(row.remove(0))
  }

  // In round r, the first guest meets team r.
  List.filled_by(prime, r => if r == second_guest { copy disks[r] } else { parity[r] + disks[r] })
}

// What a folder has under each disk's name, just after a store.
pub fn files_of(prime: Int, contents: [u8]) -> List<DiskFile> {
  volume = Volume(league_of(prime), contents)
  List.filled_by(max_disks, round => if round < prime {
    DiskFile.bytes(volume.image(round), 0o644)
  } else {
    :missing
  })
}
