// The file that `store` reads, which another program may be writing.
import file_details
import io
import unix { Metadata }
import ./disk_file { max_file_size }
import ./privacy { Mode }

const max_tries = 3

pub data Reading { contents: List<u8>, disk_mode: Mode }

pub fn read(path: Path) -> Reading {
  // Only what has no size or time to go by is read without the checks.
  claim before io.read(_, _) {
    (last io.stat(_) returned some(stat) and stat.kind != :file) or is_in_proc(_) returned true
  }

  claim if succeeds {
    io.read(_, _) returned (result.contents)
      or (last read_once(_) returned some(reading) and result == reading)
  }

  if io.stat(path) is some(stat) and stat.kind != :file {
    return Reading { contents: io.read(path, max_file_size), disk_mode: privacy.usual }
  }

  file = io.open(path) catch e {
    // Stet lets a private file in /proc be read, but not opened.
    if e.reason is not :denied or not is_in_proc(path) { fail e }
    return Reading { contents: io.read(path, max_file_size), disk_mode: privacy.owner_only }
  }

  for _ in 0..max_tries {
    if read_once(file) is some(reading) { return reading }
  }

  fail file.error(:changed)
}

fn is_in_proc(path: Path) -> Bool { io.real_path(path).starts_with("/proc/") }

// It fails if the file was plainly written meanwhile, since the writer may be only halfway. It
// returns none after a change that may be harmless, such as a chmod, but may hide a write.
fn read_once(file: io.File) -> Reading? {
  // The bytes were read between two looks at the file, which found no change.
  claim before io.File.read_all(_, _) { look.calls.size == 1 }
  claim if succeeds and result is some(reading) {
    io.File.read_all(_, _) returned (reading.contents)
      and look.calls.size == 2
      and every look(_) returned a {
        every look(_) returned b {
          a.size == b.size and a.modified == b.modified and a.changed == b.changed
        }
      }
  }

  claim if succeeds and result is some(reading) {
    every look(_) returned seen { privacy.keeps_secret(reading.disk_mode, seen.mode) }
  }

  before = look(file)
  contents = file.read_all(max_file_size)
  after = look(file)
  if after.size != before.size or after.modified != before.modified { fail file.error(:changed) }
  if after.changed != before.changed { return none }
  Reading { contents, disk_mode: privacy.mode_for([before.mode, after.mode]) }
}

fn look(file: io.File) -> Metadata { file_details.metadata_of(file) }
