// The file that `store` reads, which another program may be writing.
import file_details
import io
import unix { Metadata }
import ./disk_file { max_file_size }
import ./privacy { Mode }

const max_tries = 3

pub data Reading { contents: List<u8>, disk_mode: Mode }

spec fn is_stream(seen: Metadata?) -> Bool { seen is some(file) and file.kind != :file }

spec fn is_unchanged(first: Metadata?, second: Metadata?) -> Bool {
  first is some(a)
    and second is some(b)
    and a.device == b.device
    and a.inode == b.inode
    and a.size == b.size
    and a.modified == b.modified
    and a.changed == b.changed
}

pub fn read(path: Path) -> Reading {
  claim if succeeds {
    last read_once(_) returned some(reading) and result == reading
  }

  for _ in 0..max_tries {
    if read_once(path) is some(reading) { return reading }
  }

  fail io.error(path, :changed)
}

// It fails if the file was plainly written meanwhile, since the writer may be only halfway. It
// returns none after a change that may be harmless, such as a chmod, but may hide a write.
fn read_once(path: Path) -> Reading? {
  // A regular file's bytes were read between two looks at it, which found no change.
  claim before io.read(_, _) { file_details.metadata.calls.size == 1 }
  claim if succeeds and result is some(reading) {
    io.read(_, _) returned (reading.contents) and every file_details.metadata(_, _) returned first {
      is_stream(first)
        or (file_details.metadata.calls.size == 2
          and every file_details.metadata(_, _) returned second { is_unchanged(first, second) })
    }
  }

  claim if succeeds and result is some(reading) {
    every file_details.metadata(_, _) returned seen {
      seen is some(file) and (is_stream(seen) or privacy.keeps_secret(reading.disk_mode, file.mode))
    }
  }

  at_start = file_details.metadata(path, follow: true)
  contents = io.read(path, max_file_size)
  before = try at_start
  if before.kind != :file { return Reading { contents, disk_mode: privacy.usual } }

  after = try file_details.metadata(path, follow: true)
  if not after.is_same_file(before) { return none }
  if after.size != before.size or after.modified != before.modified {
    fail io.error(path, :changed)
  }

  if after.changed != before.changed { return none }
  Reading { contents, disk_mode: privacy.mode_for([before.mode, after.mode]) }
}
