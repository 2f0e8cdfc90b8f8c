// Where `fetch` puts the rescued file, and which files it won't write. It refuses:
// - anything that's already there, unless it's forced to replace it
// - even by force, anything but a regular file
// - even by force, a file that has or would take a disk's place.
//
// The system may still deny the write itself, which old_file.stet explains.
import file_details
import io
import ../league { Round }
import ../wording
import ./disk_folder
import ./survey { Survey }

pub type Destination =
  | standard_output
  | new_file(Path)
  | old_file(named: Path, real: Path)  // The two differ if the user named a symbolic link.

pub data NeedsForce { cause: io.Error }

pub NeedsForce is Shown {
  fn text(self) -> LogLine { "{@cause} (--force replaces a file)" }
}

pub data NameOfDisk { round: Round }

pub NameOfDisk is Shown {
  fn text(self) -> LogLine {
    "that file would take the place of disk {wording.disk_number(@round)}"
  }
}

// Makes the refusals that don't depend on the disks, so it can come before they're read.
pub fn choose(file: Path?, is_forced: Bool) -> Destination {
  claim if succeeds and result is :old_file(_, _) { is_forced }

  named = file else return :standard_output
  if not io.exists(named) { return :new_file(named) }
  if not is_forced { fail NeedsForce { cause: io.error(named, :exists) } }

  // A link should stay a link, and only a regular file can be replaced all at once.
  real = file_details.resolve_link(named)
  stat = io.stat_no_follow(real) else fail io.error(real, :missing)
  match stat.kind {
    :file => :old_file(named, real)
    :folder => fail io.error(named, :is_folder)
    else => fail io.error(named, :not_file)
  }
}

// Refuses a file that has or would take a disk's place. `found` is the survey of `folder`.
pub fn Destination.refuse_disks(self, folder: Path, found: Survey) {
  disk = match self {
    :standard_output => none
    :new_file(file) => missing_disk_at(file, folder, found)

    // A link may have a disk's name, or lead to one.
    :old_file(named, real) => disk_at(named, folder, found) else disk_at(real, folder, found)
  }

  if disk is some(round) { fail NameOfDisk { round } }
}

// The disk that an existing file is: one of the folder's in any state, or a sound one anywhere.
fn disk_at(file: Path, folder: Path, found: Survey) -> Round? {
  round = try disk_folder.round_named(file)
  is_in_set = round < found.label.league.round_count()
    and io.stat_no_follow(disk_folder.disk_path(folder, round)) is some(disk)
    and io.stat_no_follow(file) is some(named)
    and named.is_same_file(disk)
  if is_in_set or disk_folder.read_and_verify(file, round) is not none { round } else { none }
}

// The disk whose empty place a new file would take. It would count as a damaged disk there, and the
// next repair would replace it.
fn missing_disk_at(file: Path, folder: Path, found: Survey) -> Round? {
  for round in found.lost {
    place = disk_folder.disk_path(folder, round)
    is_in_place = match found.files[round] {
      :missing => io.is_within(file, place)

      // A failing drive can make a missing disk seem unreadable, so its place is compared too. If
      // that place can't even be looked up, it isn't the file's, which `choose` did look up.
      :unreadable => io.is_within(file, place) catch _ { false }
      :not_file | :bytes(_, _) => false
    }

    if is_in_place { return round }
  }

  none
}
