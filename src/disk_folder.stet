// Reads and writes the disks in a folder.
import file_changes { SaveOptions }
import io
import system { Overwrite }
import ./league { Round }
import ./volume { Volume }
import ./wording

pub fn disk_name(round: Round) -> Text { "disk-{wording.disk_number(round)}" }

// Each disk is written under another name and then renamed, so it appears whole or not at all, and
// a link at its name can't lead the write to a sound disk.
pub fn write(folder: io.Folder, volume: Volume, rounds: [Round], overwrite: Overwrite) {
  options = SaveOptions { mode: 0o666, overwrite }
  file_changes.save_many(
    batch => for round in rounds {
      batch.stage(folder, disk_name(round), options, add => add(volume.image(round)))
    }
  )
}
