// Gets a stored file back from its sound disks.
import sha256 { sha256, sha256_of }
import ./disk_file { blocks_in }
import ./disks { Unrecoverable }
import ./survey { Survey }
import ./volume { is_stored }
import ./zigzag

// It takes a disk that was edited and then given a new checksum.
pub data WrongDigest {}

pub WrongDigest is Shown {
  fn text(self) -> LogLine {
    "the disks pass their checksums, but don't hold the stored file"
  }
}

// Whether each disk that isn't lost has its part of these blocks.
spec fn survives(found: Survey, blocks: [u8]) -> Bool {
  size = found.label.blocks_size()
  every round in 0..found.label.league.round_count() {
    found.lost.has(round)
      or (found.files[round] is some(image)
        and blocks.slice(round * size, (round + 1) * size) == blocks_in(image))
  }
}

pub fn contents_of(take found: Survey) -> List<u8> fails Unrecoverable | WrongDigest {
  spec before = old found
  claim (fails Unrecoverable) == (before.lost.size > 2)
  claim if fails Unrecoverable { lost_disks } { lost_disks == before.lost }

  // Whatever was stored comes back, whatever is under the lost disks' names.
  claim every written: List<u8> {
    every stored: List<u8> {
      if before.lost.size <= 2
          and is_stored(before.label, written, stored)
          and survives(before, written) {
        succeeds and result == stored
      }
    }
  }

  // Even forged disks can only give bytes that have the stored file's size and digest.
  claim if succeeds {
    result.size == before.label.size and sha256_of(result) == before.label.digest
  }

  (label, lost) = (found.label, found.lost)
  plan = zigzag.plan(label.league, lost) else fail Unrecoverable { lost_disks: lost }
  var blocks = found.into_blocks()
  label.stripe().rebuild(edit blocks, lost, plan)
  contents = label.stripe().read(blocks, label.size)
  if sha256(contents) != label.digest { fail WrongDigest {} }
  contents
}
