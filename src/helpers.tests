import random
import ./league { League }
import ./source { Source }

pub const small_primes = [3, 5, 7, 11, 13]

pub fn league_of(prime: Int) -> League { League.of(prime) else panic("not an odd prime") }

pub fn noise(size: Size) -> List<u8> {
  var rng = random.new(size)
  rng.bytes(size)
}

// Any bytes, as the contents of an array.
pub data Given { bytes: [u8] }

pub fn Given.new(bytes: [u8]) -> Given { Given { bytes } }

pub Given is Source {
  spec fn whole(self) -> [u8] { @bytes }
  fn size(self) -> Size { @bytes.size }
  fn fill(edit self, at: Size, edit out: [u8]) { out.copy_from(@bytes[at..at + out.size]) }
  fn matches(edit self, at: Size, bytes: [u8]) -> Bool { bytes == @bytes[at..at + bytes.size] }
}

pub fn bytes_of<S: Source>(take contents: S) -> List<u8> {
  var bytes = List.filled(contents.size(), u8(0))
  contents.fill(0, edit bytes)
  bytes
}
