// The file that `fetch --force` replaces.
import file_changes { SaveOptions }
import file_details
import io
import unix { Metadata }
import ./privacy { Mode }

// The contents are written under another name, with the file's permissions, and then renamed over
// it. Unlike `io.save`, this replaces a read-only file too. The mode is only used if the file has
// gone by now.
pub fn replace(file: Path, contents: [u8], mode: Mode) {
  // It never opens the file to write in place.
  claim never uses files except [
    file_details.with_parent,
    file_changes.save_many,
    file_changes.SaveBatch.stage,
    is_denied,
  ]

  options = SaveOptions { mode, overwrite: :read_only }
  file_details.with_parent(file, (folder, name) => {
    if is_denied(file, folder, name) { fail io.error(file, :denied) }
    file_changes.save_many(batch => batch.stage(folder, name, options, add => add(contents)))
  })
}

// The runtime prints a line of advice when it denies a save, so its reasons are looked for first.
// That takes an empty trial file, which shows what this user may do in the folder. Whatever this
// misses, the save still refuses.
fn is_denied(file: Path, folder: io.Folder, name: Str) -> Bool {
  claim never uses files except [
    files.read,
    file_changes.with_uncommitted_file_in,
    FileControl.chown_in,
  ]

  options = SaveOptions { overwrite: :anything }
  file_changes.with_uncommitted_file_in(folder, name, options, trial => {
    existing = trial.replaces else return false
    :ok(fresh) = FileInfo.stat_of(trial.file) else return false
    if may_be_planted(existing, file_details.metadata_of(folder), fresh.user) { return true }

    keeps_group = fresh.group == existing.group
      or FileControl.chown_in(trial.file, [], none, existing.group) is :done
    (group, others) = ((existing.mode >> 3) & 7, existing.mode & 7)

    // A file that can't be opened may have an access list, which couldn't be copied.
    if is_barred(file, :read) and is_barred(file, :write) {
      return not keeps_group or group != 0 or others != 0
    }

    not keeps_group and (group != others or has_access_list(file))
  })
}

// In a folder such as /tmp, anyone could have put a file or a hard link under the name.
fn may_be_planted(file: Metadata, folder: Metadata, user: Int) -> Bool {
  is_common = (folder.mode & 0o1002) == 0o1002
  is_common and (file.links > 1 or (file.user != user and file.user != folder.user))
}

fn is_barred(file: Path, access: unix.Access) -> Bool {
  FileInfo.check_access(file, access) is :failed(:denied)
}

fn has_access_list(file: Path) -> Bool {
  names = file_details.attributes(io.open(file)) catch e {
    if e.reason is :denied | :unsupported { return false }
    fail e
  }

  names.any(name => name == "system.posix_acl_access".bytes)
}
