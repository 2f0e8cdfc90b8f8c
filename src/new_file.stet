// The file that `fetch` makes if there's none to replace.
import file_details
import io
import ./privacy { Mode }

// It has its mode from the start, so nobody else can open it while it's being written.
pub fn save(file: Path, contents: [u8], mode: Mode) {
  // It never replaces a file, and never gives one more access than the mode does.
  claim never uses files except [
    io.save_new,
    io.save_new_private,
    file_details.with_parent,
    io.Folder.save_new,
  ]
  claim before io.save_new(_, given, _) { given == contents and mode == privacy.usual }
  claim before io.save_new_private(_, given, _) { given == contents }
  claim before io.Folder.save_new(_, _, given, bits, _) { given == contents and bits == mode }

  if mode == privacy.usual { return io.save_new(file, contents) }

  // Only a folder's save takes a mode. Unlike the others, it can't use a folder that it can't list,
  // or wait for another save.
  file_details.with_parent(
    file,
    (folder, name) => folder.save_new(name, contents, mode),
  ) catch io.Error { reason: :denied | :busy, .. } {
    io.save_new_private(file, contents)
  }
}
