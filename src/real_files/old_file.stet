// The file that `fetch --force` replaces.
import file_changes { SaveOptions }
import file_details
import io
import unix { Metadata }
import ./privacy { Mode }

const sticky_bit = 0o1000
const others_may_write = 0o002

// The contents are written under another name, with the file's permissions, and then renamed over
// it. Unlike `io.save`, this replaces a read-only file too. The mode is only used if the file has
// gone by now.
pub fn replace(file: Path, contents: [u8], mode: Mode) {
  // It never opens the file to write in place.
  claim never uses files except [
    file_details.with_parent,
    file_changes.save_many,
    file_changes.SaveBatch.stage,
    probe_for_denial,
  ]

  options = SaveOptions { mode, overwrite: :read_only }
  file_details.with_parent(file, (folder, name) => {
    if probe_for_denial(file, folder, name) { fail io.error(file, :denied) }
    file_changes.save_many(batch => batch.stage(folder, name, options, add => add(contents)))
  })
}

// Returns true if the runtime would deny the save. The runtime adds a line of advice to its own
// denials, so its reasons are copied here, to refuse in one line first. Whatever this misses, the
// save still refuses.
//
// Only test/permissions.sh keeps these reasons in step with the runtime's. Run it again, as root,
// after each upgrade of Stet.
//
// It makes an empty trial file in the folder, to see what this user may do there, and then drops
// it. If the folder can't be written, that already fails.
fn probe_for_denial(file: Path, folder: io.Folder, name: Str) -> Bool {
  claim never uses files except [
    files.read,
    file_changes.with_uncommitted_file_in,
    FileControl.chown_in,
  ]

  options = SaveOptions { overwrite: :anything }
  file_changes.with_uncommitted_file_in(folder, name, options, trial => {
    existing = trial.replaces else return false
    :ok(fresh) = FileInfo.stat_of(trial.file) else return false
    if may_be_planted(existing, file_details.metadata_of(folder), fresh.user) { return true }

    // The replacement needs the same group, so try giving that to the trial file.
    keeps_group = fresh.group == existing.group
      or FileControl.chown_in(trial.file, [], none, existing.group) is :done
    if may_lose_unseen_access_list(file, existing, keeps_group) { return true }
    not keeps_group and group_affects_access(file, existing)
  })
}

// In a folder such as /tmp, anyone could have put a file or a hard link under the name.
fn may_be_planted(file: Metadata, folder: Metadata, user: Int) -> Bool {
  is_common = (folder.mode & sticky_bit) != 0 and (folder.mode & others_may_write) != 0
  belongs_to_stranger = file.user != user and file.user != folder.user
  is_common and (file.links > 1 or belongs_to_stranger)
}

// A file that can't be opened may have an access list, which couldn't be copied. That's only
// harmless if the file keeps its group, and nobody but its owner has any access.
fn may_lose_unseen_access_list(file: Path, existing: Metadata, keeps_group: Bool) -> Bool {
  is_unseen = is_barred(file, :read) and is_barred(file, :write)
  is_private = group_access(existing) == 0 and others_access(existing) == 0
  is_harmless = keeps_group and is_private
  is_unseen and not is_harmless
}

// Whether giving the file another group could change what someone may do with it.
fn group_affects_access(file: Path, existing: Metadata) -> Bool {
  group_access(existing) != others_access(existing) or has_access_list(file)
}

// These each give a mode's three bits for reading, writing and running.
fn group_access(file: Metadata) -> Int { (file.mode & 0o070) >> 3 }
fn others_access(file: Metadata) -> Int { file.mode & 0o007 }

fn is_barred(file: Path, access: unix.Access) -> Bool {
  FileInfo.check_access(file, access) is :failed(:denied)
}

fn has_access_list(file: Path) -> Bool {
  names = file_details.attributes(io.open(file)) catch e {
    if e.reason is :denied | :unsupported { return false }
    fail e
  }

  names.any(name => name == "system.posix_acl_access".bytes)
}
