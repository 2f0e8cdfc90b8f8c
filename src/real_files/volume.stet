// A stored file in memory: its label, and the blocks of each of its disks in turn.
import sha256 { sha256, sha256_of }
import ../layout
import ../league { League, Round }
import ../source { Given }
import ./disk_file { Label }

pub type Volume { pub readonly label: Label, pub readonly blocks: List<u8> }

// Whether these blocks have all of the contents and the right parity, and this is their label.
pub spec fn is_stored(label: Label, blocks: [u8], contents: [u8]) -> Bool {
  label.size == contents.size
    and label.digest == sha256_of(contents)
    and blocks.size == label.stripe().size()
    and label.stripe().holds(blocks, contents)
    and label.stripe().has_right_parity(blocks)
}

// Deals the contents into equal blocks. Zeros pad the end.
pub fn Volume.new(league: League, contents: [u8]) -> Volume {
  claim result.label.league == league and is_stored(result.label, result.blocks, contents)

  label = Label { league, size: contents.size, digest: copy sha256(contents)[..] }
  stripe = label.stripe()
  var blocks = List.filled(layout.block_count(league) * stripe.width, u8(0))
  stripe.write(edit blocks, Given(contents))
  Volume { label, blocks }
}

// All the bytes of one disk.
pub fn Volume.image(self, round: Round) -> List<u8> {
  claim disk_file.is_disk(result, @label, round)
  claim disk_file.blocks_in(result) == @blocks.chunk(round, @label.blocks_size())

  disk_file.seal(@label, round, @blocks.chunk(round, @label.blocks_size()))
}
