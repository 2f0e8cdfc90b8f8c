// The commands that keep a user's own file on disks that are real files.
import io
import ./disk_file { max_file_size }
import ./disk_folder
import ./league { League }
import ./volume { Volume }

pub table Ending | exit_code: u8 {
  done           | 0
}

pub fn store(file: Path, path: Path, league: League) -> Ending {
  volume = Volume(league, io.read(file, max_file_size))
  folder = io.Folder.open_or_create(path)
  _lock = folder.lock()
  if not folder.list_names().is_empty() { fail io.error(path, :not_empty) }

  disk_folder.write(folder, volume, league.rounds(), :nothing)
  Console.print(
    "Stored {volume.label.size.with_noun("byte", "bytes")} on {league.round_count()} disks."
  )
  :done
}
