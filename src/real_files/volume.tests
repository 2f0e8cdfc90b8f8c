import ../helpers { league_of, noise, plain_stripe, small_primes }

// The disks as README.md describes them.
fn plain_images(prime: Int, contents: [u8]) -> List<List<u8>> {
  disks = plain_stripe(prime, contents)
  List.filled_by(prime, round => {
    var body = concat(["RRDISK1\n", [u8(prime), u8(round + 1)], u32(contents.size).be_bytes()])
    body.extend(sha256(contents))
    if contents.size > 0 { body.extend(disks[round]) }
    concat([body, sha256(body)])
  })
}

fn images(prime: Int, contents: [u8]) -> List<List<u8>> {
  volume = Volume(league_of(prime), contents)
  List.filled_by(prime, round => volume.image(round))
}

test "the disks match the plain version" (contents: List<u8>) {
  prime = each(small_primes)
  expect images(prime, contents) == plain_images(prime, contents)
}

test "files that end around the edge of a block" {
  prime = each(3, 7, 101)
  count = (prime - 1) * (prime - 2) / 2
  contents = noise(each(0, 1, count, count + 1, 3 * count - 1, 30_000))
  expect images(prime, contents) == plain_images(prime, contents)
}
