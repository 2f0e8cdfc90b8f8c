// The commands that keep a user's own file on disks that are real files.
import io
import ../league { League, Round }
import ../wording
import ./attempt { Attempt, Stream }
import ./destination
import ./disk_folder
import ./input_file
import ./new_file
import ./old_file
import ./rescue
import ./survey { Survey }
import ./volume { Volume, is_stored }

pub table Ending | exit_code: u8 {
  done           | 0
  unrecoverable  | 1
  rescuable      | 3
}

pub fn store(file: Path, path: Path, league: League) -> Ending {
  // It stores what it read, and never replaces or removes a file.
  claim never uses files except [
    files.read,
    io.Folder.open_or_create,
    io.Folder.lock,
    disk_folder.write,
  ]
  claim before disk_folder.write(_, made, _, overwrite, mode) {
    overwrite == :nothing
      and made.label.league == league
      and any input_file.read(_) returned reading {
        is_stored(made.label, made.blocks, reading.contents) and mode == reading.disk_mode
      }
  }

  input_file.Reading { contents, disk_mode } = input_file.read(file)
  volume = Volume(league, contents)
  _ = take contents  // The disks have all of it now.
  folder = io.Folder.open_or_create(path)
  _lock = disk_folder.lock(folder)
  if not folder.list_names().is_empty() { fail io.error(path, :not_empty) }

  disk_folder.write(folder, volume, league.rounds(), :nothing, disk_mode)
  Console.print(
    "Stored {volume.label.size.with_noun("byte", "bytes")} on {league.round_count()} disks."
  )
  :done
}

// It really rescues the file, in memory, before it says that it can.
pub fn check(path: Path) -> Ending {
  claim never uses files except [files.read, io.Folder.lock]
  claim before disk_folder.read(_, may_skip_unreadable) { not may_skip_unreadable }
  claim if succeeds and result != :unrecoverable { rescue.contents_of returned _ }
  claim if succeeds {
    every disk_folder.read(_) returned seen {
      (result == :done) == seen.lost.is_empty()
        and (result == :unrecoverable) == (seen.lost.size > 2)
    }
  }

  found = inspect(path) catch survey.NoSoundDisk(_) { return none_sound(:output) }
  (league, lost) = (found.label.league, found.lost)
  _ = Attempt(found).report(:output) else return :unrecoverable
  if lost.is_empty() { return all_sound(league) }
  Console.print("The file can be rescued.")
  :rescuable
}

// Nothing is written until all of the file is back, and has been checked.
pub fn fetch(path: Path, file: Path?, is_forced: Bool) -> Ending {
  // It gives out nothing but the rescued bytes, and only replaces a file if it's forced to.
  claim never uses files except [files.read, io.Folder.lock, new_file.save, old_file.replace]
  claim before new_file.save(_, given, _) { rescue.contents_of returned given }
  claim before io.write_stdout(given) { rescue.contents_of returned given }
  claim before old_file.replace(_, given, _) { is_forced and rescue.contents_of returned given }
  claim if succeeds and result != :done { old_file.replace never called }
  claim before old_file.replace(real, _, _) { destination.disk_at(real, path) returned none }
  claim before new_file.save(_, _, mode) {
    last disk_folder.read(_) returned seen and seen.keeps_secret(mode)
  }

  claim Console.print never called
  claim if succeeds {
    every disk_folder.read(_) returned seen { (result == :done) == (seen.lost.size <= 2) }
  }

  target = destination.choose(file, is_forced)
  found = inspect(path, may_skip_unreadable: true) catch survey.NoSoundDisk(_) {
    return none_sound(:error)
  }

  target.refuse_disks(path, found)
  mode = found.new_mode()
  attempt = Attempt(found)
  if target is :old_file(_, real) and attempt.verdict is :rescued(contents) {
    old_file.replace(real, contents, mode)
  }

  contents = attempt.report(:error) else return :unrecoverable
  match target {
    :standard_output => io.write_stdout(contents)
    :new_file(new) => new_file.save(new, contents, mode)
    :old_file(_, _) => {}  // It was replaced before the report.
  }

  :done
}

// The lost disks are made from the rescued file, by the same code that first made them.
pub fn repair(path: Path) -> Ending {
  // It writes just the lost disks, and they belong to the same store as the sound ones.
  claim never uses files except [
    files.read,
    io.Folder.open_to_edit,
    io.Folder.lock,
    io.Folder.sync,
    disk_folder.write,
  ]
  claim before disk_folder.read(_, may_skip_unreadable) { not may_skip_unreadable }
  claim before disk_folder.write(_, made, rounds, _, _) {
    last disk_folder.read(_) returned seen and rounds == seen.lost and made.label == seen.label
  }

  // A new disk is as secret as the sound ones, and inherits nothing from a damaged one.
  claim before disk_folder.write(_, _, _, overwrite, mode) {
    overwrite == :anything and last disk_folder.read(_) returned seen and seen.keeps_secret(mode)
  }

  claim if succeeds {
    every disk_folder.read(_) returned seen { (result == :done) == (seen.lost.size <= 2) }
  }

  folder = io.Folder.open_to_edit(path)
  _lock = disk_folder.lock(folder)
  found = disk_folder.read(folder) catch survey.NoSoundDisk(_) { return none_sound(:output) }
  (league, lost, mode) = (found.label.league, found.lost, found.new_mode())
  contents = Attempt(found).report(:output) else return :unrecoverable
  if lost.is_empty() {
    folder.sync()  // An earlier run may have been stopped just before it did this.
    return all_sound(league)
  }

  disk_folder.write(folder, Volume(league, contents), lost, :anything, mode)
  Console.print("Rebuilt {wording.disks(lost)}.")
  :done
}

fn inspect(path: Path, may_skip_unreadable: Bool = false) -> Survey {
  folder = io.Folder.open_to_read(path)
  _lock = disk_folder.lock(folder, is_shared: true)
  disk_folder.read(folder, may_skip_unreadable)
}

fn none_sound(stream: Stream) -> Ending {
  stream.print("Unrecoverable: no sound disk was found.")
  :unrecoverable
}

fn all_sound(league: League) -> Ending {
  Console.print("All {league.round_count()} disks are sound.")
  :done
}
