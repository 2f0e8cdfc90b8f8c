import codec
import ../helpers { league_of, noise }

fn sample_label() -> Label { Label { league: league_of(5), size: 13, digest: noise(32) } }
fn sample_disk() -> List<u8> { seal(sample_label(), 1, "blocks") }

test "a disk is a header, its blocks and a checksum" {
  body = concat(["RRDISK1\n", [5, 2, 0, 0, 0, 13], noise(32), "blocks"])
  expect codec.hex(sample_disk()) == codec.hex(body) + codec.hex(sha256(body))
  expect verify(sample_disk(), 1) == sample_label()
}

test "any changed bit is noticed" {
  for at in 0..sample_disk().size {
    for bit in 0..8 {
      var image = sample_disk()
      image[at] ^= u8(1 << bit)
      expect verify(image, 1) is none
    }
  }
}

test "a disk that's cut short, lengthened or misnamed isn't sound" {
  image = sample_disk()
  for size in 0..image.size { expect verify(image[..size], 1) is none }
  expect verify(image + [0], 1) is none
  expect verify(image + image, 1) is none
  for round in [0, 2, 4, 5, 257] { expect verify(image, round) is none }
}

test "a right checksum doesn't excuse an impossible header" {
  (prime, number, size) = each((9, 2, 0), (2, 2, 0), (103, 2, 0), (5, 6, 0), (5, 2, 1), (5, 2, 255))
  body = concat(["RRDISK1\n", [u8(prime), u8(number), u8(size), 0, 0, 0], noise(32)])
  expect verify(concat([body, sha256(body)]), number - 1) is none
}
