// Gets a stored file back from its sound disks.
part proofs/rescue

import sha256 { sha256, sha256_of }
import ../blocks { lies_between }
import ../layout
import ../league { Round }
import ../wording
import ../zigzag { Unrecoverable }
import ./survey { Survey }
import ./volume { Volume, is_stored }

// It takes a disk that was edited and then given a new checksum.
pub data WrongDigest {}

pub WrongDigest is Shown {
  fn text(self) -> LogLine {
    "the disks pass their checksums, but don't hold the stored file"
  }
}

// The sound disks may be strays among what's left of a larger set, which goes on from this disk.
pub data Outnumbered { first: Round }

pub Outnumbered is Shown {
  fn text(self) -> LogLine {
    number = wording.disk_number(@first)
    "the sound disks may be from another store, as disk {number} and others past their set outnumber them (if not, move disk-{number} and the rest away)"
  }
}

pub fn contents_of(take found: Survey) -> List<u8> fails Unrecoverable | WrongDigest | Outnumbered {
  spec before = old found
  claim (fails Unrecoverable) == (before.lost.size > 2)
  claim if fails Unrecoverable { lost_disks } { lost_disks == before.lost }

  // Every command gets its bytes here, so none goes by disks that may be strays in a larger set.
  claim if succeeds { not before.is_outnumbered() }

  // Otherwise whatever was stored comes back, whatever is under the lost disks' names.
  claim every written: List<u8> {
    every stored: List<u8> {
      if before.lost.size <= 2
          and not before.is_outnumbered()
          and is_stored(before.label, written, stored)
          and before.agrees_with(written) {
        succeeds and result == stored
      }
    }
  }

  // Even forged disks can only give bytes that have the stored file's size and digest.
  claim if succeeds {
    result.size == before.label.size and sha256_of(result) == before.label.digest
  }

  (label, lost, extra) = (found.label, found.lost, found.first_outnumbering())
  plan = zigzag.plan(label.league, lost) else fail Unrecoverable { lost_disks: lost }
  var bytes = found.into_blocks()
  spec gathered = bytes
  label.stripe().rebuild(edit bytes, lost, plan)
  contents = label.stripe().read(bytes, label.size)
  prove every written: List<u8> {
    every stored: List<u8> {
      if is_stored(label, written, stored) and before.agrees_with(written) {
        identical(contents, stored)
      }
    }
  } by {
    comes_back(before, gathered, bytes, contents, written, stored)
  }

  if sha256(contents) != label.digest { fail WrongDigest {} }
  if extra is some(first) { fail Outnumbered { first } }
  contents
}

// Disks that are still as `store` wrote them meet the condition in the claim above.
pub proof fn stored_disks_agree(found: Survey, made: Volume, round: Round) {
  require found.label == made.label, round < made.label.league.round_count()
  claim if made.image(round) returns image {
    if found.files[round] is :bytes(held, _) and held == image {
      found.has_part(made.blocks, round)
    }
  }
}
