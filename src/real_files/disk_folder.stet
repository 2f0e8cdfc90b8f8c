// Reads and writes the disks in a folder.
import file_changes { SaveOptions }
import file_details
import io
import system { Overwrite }
import ../league { Round }
import ../wording
import ./disk_file { Label, header_size, max_disks }
import ./privacy { Mode }
import ./survey { DiskFile, Survey }
import ./volume { Volume }

fn disk_name(round: Round) -> Text { "disk-{wording.disk_number(round)}" }

pub fn disk_path(folder: Path, round: Round) -> Path { "{folder}/{disk_name(round)}" }

// The disk that a path's last name could stand for, even on a drive that ignores case.
pub fn round_named(path: Path) -> Round? {
  name = (try path.name()).bytes.lower_ascii()
  for round in 0..max_disks {
    if name == disk_name(round).bytes { return round }
  }

  none
}

// Waits for this command's turn. A drive that has no locks can still be used, without turns.
pub fn lock(folder: io.Folder, is_shared: Bool = false) -> io.Lock? {
  folder.lock(shared: is_shared) catch io.Error { reason: :unsupported, .. } { return none }
}

// Each disk is only read once, so the bytes that are used are the ones that were found to be sound.
pub fn read(folder: io.Folder, may_skip_unreadable: Bool = false) -> Survey {
  // It only does without a disk that it can't read if it may, and the others are enough.
  claim if succeeds and (read_disk failed _ or result.files.has(:unreadable)) {
    may_skip_unreadable and result.lost.size <= 2
  }

  claim if fails survey.NoSoundDisk(_) { read_disk never failed }

  var files = List<DiskFile>(), first_error: io.Error? = none
  for round in 0..max_disks {
    invariant if first_error is none { read_disk never failed }

    file = read_disk(folder, round) catch e {
      if not may_skip_unreadable { fail e }
      if first_error is none { first_error = e }
      DiskFile.unreadable
    }

    files.push(file)
  }

  error = first_error else return Survey(files)

  // A disk that can't be read may well be sound, so it's never a reason to give the file up.
  found = Survey(files) catch survey.NoSoundDisk(_) { fail error }
  if found.lost.size > 2 { fail error }
  found
}

fn read_disk(folder: io.Folder, round: Round) -> DiskFile {
  file = folder.open(disk_name(round)) catch e {
    match e.reason {
      :missing => return :missing
      :link | :is_folder | :not_file => return :not_file
      else => fail e
    }
  }

  :bytes(read_image(file, round), file_details.metadata_of(file).mode)
}

// What plainly isn't this disk is given as empty, since it may be huge.
fn read_image(file: io.File, round: Round) -> List<u8> {
  header = file.read_exact(0, header_size) else return []
  label = disk_file.read_header(header, round) else return []
  if file.size() != label.disk_size() { return [] }
  file.read_all(label.disk_size())
}

// Reads a file, and returns none unless it's a sound disk for the round, of any store.
pub fn read_and_verify(file: Path, round: Round) -> Label? {
  disk_file.verify(read_image(io.open(file), round), round)
}

// Each disk is written under another name and then renamed, so it appears whole or not at all, and
// a link at its name can't lead the write to a sound disk.
pub fn write(folder: io.Folder, volume: Volume, rounds: [Round], overwrite: Overwrite, mode: Mode) {
  claim before file_changes.SaveBatch.stage(_, _, name, given, _) {
    given.overwrite == overwrite
      and given.mode == mode
      and any round in rounds { name == disk_name(round) }
  }

  options = SaveOptions { mode, overwrite }
  file_changes.save_many(
    batch => for round in rounds {
      batch.stage(folder, disk_name(round), options, add => add(volume.image(round)))
      batch.commit()
    }
  )
}
