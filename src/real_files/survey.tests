import ../helpers { files_of }

test "it finds the missing, damaged, misnamed and unreadable disks" {
  var files = files_of(7, "cups")
  expect Survey(files).lost == []
  files[0] = :missing
  files[2] = :bytes(copy "scribble".bytes, 0o644)
  files[6] = files[3]
  expect Survey(files).lost == [0, 2, 6]
  files[1] = :unreadable
  expect Survey(files).lost == [0, 1, 2, 6]
}

test "a name past the end of the set only matters if it's a sound disk" {
  var files = files_of(5, "cups")
  files[5] = files[0]
  files[100] = :bytes(copy "notes".bytes, 0o644)
  expect Survey(files).lost == []
  files[6] = files_of(7, "cups")[6]
  expect Survey(files) fails MixedStores { first: 0, second: 6 }
}

test "one sound disk of another store is enough to refuse" {
  var files = files_of(7, "cups")
  files[0] = :missing
  files[4] = each(files_of(7, "caps"), files_of(7, "cups\u{0}"), files_of(5, "cups"))[4]
  expect Survey(files) fails MixedStores { first: 1, second: 4 }
}

test "no disk is sound if all have the wrong names" {
  var files = files_of(3, "cups")
  files.push(files.remove(0))
  expect Survey(files) fails NoSoundDisk {}
}
