// The file that `fetch` makes if there's none to replace.
import file_details
import io
import ./privacy { Mode }

// It has its mode from the start, so nobody else can open it while it's being written.
pub fn save(file: Path, contents: [u8], mode: Mode) {
  // It never replaces a file, and never gives one more access than the mode does.
  claim never uses files except [
    io.save_new,
    io.save_new_private,
    file_details.with_parent,
    io.Folder.save_new,
  ]
  claim before io.save_new(_, given, _) { given == contents and mode == privacy.usual }
  claim before io.save_new_private(_, given, _) { given == contents }
  claim before io.Folder.save_new(_, _, given, bits, _) { given == contents and bits == mode }

  if mode == privacy.usual { return io.save_new(file, contents) }

  // Only `Folder.save_new` takes a mode. But it fails if the folder can't be listed, or another
  // program is saving that name, where `io.save_new` and `io.save_new_private` would go on or wait.
  // A private file is safe to fall back to, since it gives nobody more access than the mode would.
  // If the folder really can't be written, that fails too.
  file_details.with_parent(
    file,
    (folder, name) => folder.save_new(name, contents, mode),
  ) catch io.Error { reason: :denied | :busy, .. } {
    io.save_new_private(file, contents)
  }
}
