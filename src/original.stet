// The file that `store` reads, which another program may be writing.
import file_details
import io
import unix { Metadata }
import ./disk_file { max_file_size }

spec fn is_stream(seen: Metadata?) -> Bool { seen is some(file) and file.kind != :file }

spec fn is_unchanged(first: Metadata?, second: Metadata?) -> Bool {
  first is some(a)
    and second is some(b)
    and a.device == b.device
    and a.inode == b.inode
    and a.size == b.size
    and a.modified == b.modified
    and a.changed == b.changed
}

pub fn read(path: Path) -> List<u8> {
  // A regular file's bytes were read between two looks at it, which found no change.
  claim before io.read(_, _) { file_details.metadata.calls.size == 1 }
  claim if succeeds {
    io.read(_, _) returned result and every file_details.metadata(_, _) returned first {
      is_stream(first)
        or (file_details.metadata.calls.size == 2
          and every file_details.metadata(_, _) returned second { is_unchanged(first, second) })
    }
  }

  io.read(path, max_file_size)
}
