// What a folder's files say, once they've been read: which disks are sound, whether names past the
// end of their set outnumber them, and what mode a file that's made from them should have.
import parallel
import ../league { Round }
import ../wording { disk_number }
import ./disk_file { Label, is_disk, max_disks }
import ./privacy { Mode }

// What's under one disk's name.
pub type DiskFile = missing | unreadable | not_file | bytes(List<u8>, mode: Int)

pub data NoSoundDisk {}

// Both disks are sound, but they come from different stores.
pub data MixedStores { first: Round, second: Round }

pub MixedStores is Shown {
  fn text(self) -> LogLine {
    "disks {disk_number(@first)} and {disk_number(@second)} come from different stores"
  }
}

pub spec fn is_sound(files: [DiskFile], label: Label, round: Round) -> Bool {
  round < files.size and files[round] is :bytes(image, _) and is_disk(image, label, round)
}

// It has a file for every name that a disk could have, even past the end of this set.
pub type Survey {
  pub readonly label: Label,
  pub readonly files: List<DiskFile>,
  pub readonly lost: List<Round>,
}
  claim @files.size == max_disks and @label.league.are_rounds_in_order(@lost)
  claim every round in 0..@label.league.round_count() {
    @lost.has(round) == not is_sound(@files, @label, round)
  }

pub fn Survey.new(take files: List<DiskFile>) -> Survey fails NoSoundDisk | MixedStores {
  require files.size == max_disks

  // It succeeds just when some disk is sound, and all that are agree.
  claim if succeeds {
    result.files == files and any round in 0..max_disks { is_sound(files, result.label, round) }
  }

  claim every round in 0..max_disks {
    every label: Label {
      if is_sound(files, label, round) { fails MixedStores or (succeeds and result.label == label) }
    }
  }

  claim if fails MixedStores { first, second } {
    any a: Label {
      any b: Label {
        a != b and is_sound(files, a, first) and is_sound(files, b, second)
      }
    }
  }

  labels = parallel.filled_by(max_disks, round => label_of(files, round))
  first = labels.find_where(label => label is not none) else fail NoSoundDisk {}
  label = labels[first] else panic("it was just found")
  if labels.find_where(other => other is not none and other != label) is some(second) {
    fail MixedStores { first, second }
  }

  lost = label.league.rounds().filter(round => labels[round] is none)
  Survey { label, files, lost }
}

// Whether more names past the end of the set have something under them than it has sound disks.
pub spec fn Survey.is_outnumbered(self) -> Bool {
  count = @label.league.round_count()
  @files[count..].count(file => file is not :missing) > count - @lost.size
}

// The first of those names, if they outnumber the sound disks.
pub fn Survey.first_outnumbering(self) -> Round? {
  claim (result is not none) == @is_outnumbered()

  count = @label.league.round_count()
  extras = @files[count..]
  if extras.count(file => file is not :missing) <= count - @lost.size { return none }
  count + (extras.find_where(file => file is not :missing) else panic("some were just counted"))
}

// The mode for a rebuilt disk or a new copy. A lost disk has no say in it.
pub fn Survey.new_mode(self) -> Mode {
  claim @keeps_secret(result)

  privacy.mode_for(@label.league.rounds().filter_map(round => {
    if @files[round] is :bytes(_, mode) and not @lost.has(round) { mode } else { none }
  }))
}

pub spec fn Survey.keeps_secret(self, mode: Mode) -> Bool {
  every round in 0..@label.league.round_count() {
    if @files[round] is :bytes(_, source) and not @lost.has(round) {
      privacy.keeps_secret(mode, source)
    }
  }
}

// Whether each disk that isn't lost has its part of these blocks.
pub spec fn Survey.agrees_with(self, blocks: [u8]) -> Bool {
  every round in 0..@label.league.round_count() { @lost.has(round) or @has_part(blocks, round) }
}

pub spec fn Survey.has_part(self, blocks: [u8], round: Round) -> Bool {
  size = @label.blocks_size()
  round < @files.size and @files[round] is :bytes(image, _) and every at in 0..size {
    blocks.get(round * size + at) == image.get(disk_file.header_size + at)
  }
}

// Each disk's blocks in turn, with zeros for those that are lost.
pub fn Survey.into_blocks(take self) -> List<u8> {
  spec found = old self
  claim found.agrees_with(result)

  size = @label.blocks_size()
  count = @label.league.round_count()
  var blocks = List.filled(count * size, u8(0)), files = take @files
  for round in 0..count {
    // Each file is dropped as it's copied, so that the disks aren't held twice.
    if replace(edit files[round], :missing) is :bytes(image, _) and not @lost.has(round) {
      blocks.chunk(round, size).copy_from(disk_file.blocks_in(image))
    }
  }

  blocks
}

fn label_of(files: [DiskFile], round: Round) -> Label? {
  claim every label: Label { (result == label) == is_sound(files, label, round) }

  :bytes(image, _) = files[round] else return none
  disk_file.verify(image, round)
}
