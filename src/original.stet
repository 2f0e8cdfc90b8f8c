// The file that `store` reads, which another program may be writing.
import file_details
import io
import unix { Metadata }
import ./disk_file { max_file_size }

const max_tries = 3

spec fn is_stream(seen: Metadata?) -> Bool { seen is some(file) and file.kind != :file }

spec fn is_unchanged(first: Metadata?, second: Metadata?) -> Bool {
  first is some(a)
    and second is some(b)
    and a.device == b.device
    and a.inode == b.inode
    and a.size == b.size
    and a.modified == b.modified
    and a.changed == b.changed
}

pub fn read(path: Path) -> List<u8> {
  claim if succeeds {
    last read_once(_) returned some(contents) and result == contents
  }

  for _ in 0..max_tries {
    if read_once(path) is some(contents) { return contents }
  }

  fail io.error(path, :changed)
}

// It fails if the file was plainly written meanwhile, since the writer may be only halfway. It
// returns none after a change that may be harmless, such as a chmod, but may hide a write.
fn read_once(path: Path) -> List<u8>? {
  // A regular file's bytes were read between two looks at it, which found no change.
  claim before io.read(_, _) { file_details.metadata.calls.size == 1 }
  claim if succeeds and result is some(contents) {
    io.read(_, _) returned contents and every file_details.metadata(_, _) returned first {
      is_stream(first)
        or (file_details.metadata.calls.size == 2
          and every file_details.metadata(_, _) returned second { is_unchanged(first, second) })
    }
  }

  at_start = file_details.metadata(path, follow: true)
  contents = io.read(path, max_file_size)
  before = try at_start
  if before.kind != :file { return contents }

  after = try file_details.metadata(path, follow: true)
  if not after.is_same_file(before) { return none }
  if after.size != before.size or after.modified != before.modified {
    fail io.error(path, :changed)
  }

  if after.changed != before.changed { return none }
  contents
}
