import ../helpers { files_of, noise, small_primes }
import ./disk_file

test "every byte comes back, whichever two disks are lost" {
  prime = each(small_primes)
  contents = noise(each(0, 1, 65, 1000))
  for first in 0..prime {
    for second in 0..prime {
      var files = files_of(prime, contents)
      if edit files[first] is :bytes(image, _) { image[image.size / 2] ^= 1 }
      files[second] = :missing
      expect contents_of(Survey(files)) == contents
    }
  }
}

test "any contents come back from the largest set" (contents: List<u8>, first: u8, second: u8) {
  var files = files_of(101, contents)
  expect contents_of(Survey(files)) == contents
  files[first % 101] = :missing
  files[second % 101] = :bytes(copy contents, 0o644)
  expect contents_of(Survey(files)) == contents
}

test "a third loss is unrecoverable, even for an empty file" {
  var files = files_of(5, noise(each(0, 65)))
  for round in [0, 2, 3] { files[round] = :missing }
  expect contents_of(Survey(files)) fails Unrecoverable { lost_disks: [0, 2, 3] }
}

test "a disk with a forged checksum doesn't give wrong bytes" {
  var files = files_of(5, "twelve bytes")
  files[1] = :bytes(disk_file.seal(Survey(files).label, 1, "fake"), 0o644)
  if each(true, false) { files[0] = :missing }
  expect contents_of(Survey(files)) fails WrongDigest {}
}
