// Who may use a new file. Disks hold the stored file as plain text, so they're as secret as it is.

// A new file's mode, before the umask is taken off.
pub type Mode = Int where 0o600 <= it <= 0o666

pub const usual: Mode = 0o666
pub const owner_only: Mode = 0o600

// Whether the group and others each get no access, unless the source's mode lets them read it.
pub spec fn keeps_secret(mode: Mode, source: Int) -> Bool {
  ((mode & 0o070) == 0 or (source & 0o040) != 0) and ((mode & 0o007) == 0 or (source & 0o004) != 0)
}

// The mode of a file that's made from files with these modes.
pub fn mode_for(sources: [Int]) -> Mode {
  claim every source in sources { keeps_secret(result, source) }
  claim if (every source in sources { keeps_secret(usual, source) }) { result == usual }

  group = if sources.all(source => (source & 0o040) != 0) { 0o060 } else { 0 }
  others = if sources.all(source => (source & 0o004) != 0) { 0o006 } else { 0 }
  owner_only + group + others
}
