import random
import ./league { League }

pub const small_primes = [3, 5, 7, 11, 13]

pub fn league_of(prime: Int) -> League { League.of(prime) else panic("not an odd prime") }

pub fn noise(size: Size) -> List<u8> {
  var rng = random.new(size)
  rng.bytes(size)
}
