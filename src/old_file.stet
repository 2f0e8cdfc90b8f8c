// The file that `fetch --force` replaces.
import file_changes { SaveOptions }
import file_details
import io
import ./privacy { Mode }

// Returns the path of the regular file that the user means, since a link to it should stay a link.
// Nothing else can be replaced all at once.
pub fn find(file: Path) -> Path {
  real = file_details.resolve_link(file)
  stat = io.stat_no_follow(real) else fail io.error(real, :missing)
  match stat.kind {
    :file => real
    :folder => fail io.error(file, :is_folder)
    else => fail io.error(file, :not_file)
  }
}

// The contents are written under another name, with the file's permissions, and then renamed over
// it. Unlike `io.save`, this replaces a read-only file too. The mode is only used if the file has
// gone by now.
pub fn replace(file: Path, contents: [u8], mode: Mode) {
  // It never opens the file to write in place.
  claim never uses files except [
    file_details.with_parent,
    file_changes.save_many,
    file_changes.SaveBatch.stage,
  ]

  options = SaveOptions { mode, overwrite: :read_only }
  file_details.with_parent(file, (folder, name) => {
    file_changes.save_many(batch => batch.stage(folder, name, options, add => add(contents)))
  })
}
