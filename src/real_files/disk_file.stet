// The format of a disk that's a real file: a header, its round's blocks, and a checksum of both.
// README.md gives it in full. People keep these files, so it mustn't change.
import sha256 { sha256, sha256_of }
import ../layout
import ../league { League, Round }
import ../stripe { Stripe }

pub const max_disks = 101
pub const max_file_size = 1_000_000_000

const magic = "RRDISK1\n"
pub const header_size = 46
const checksum_size = 32

pub type FileSize = Int where 0 <= it <= max_file_size

// What all the disks of one store have in common. The size and the digest are the stored file's.
pub data Label { league: League, size: FileSize, digest: List<u8> }
  where league.prime <= max_disks and digest.size == 32

// The disks make a single stripe, so their format doesn't depend on how `bulk` is tuned.
pub fn Label.stripe(self) -> Stripe {
  claim result.league == @league and result.start == 0

  // The blocks hold the file, and wouldn't if they were a byte smaller.
  claim @size <= result.data_size() < @size + layout.data_block_count(@league)

  Stripe { league: @league, width: @size.ceil_div(layout.data_block_count(@league)), start: 0 }
}

// How many bytes of blocks each disk has.
pub fn Label.blocks_size(self) -> Size { layout.slots_per_disk(@league) * @stripe().width }

pub fn Label.disk_size(self) -> Size { header_size + @blocks_size() + checksum_size }

fn Label.header(self, round: Round) -> List<u8> {
  require round < @league.round_count()
  claim result.size == header_size and has_header(result, self, round)

  var header = copy magic.bytes
  header.push(u8(@league.prime))
  header.push(u8(round + 1))
  header.put_be32(u32(@size))
  header.extend(@digest)
  header
}

pub spec fn has_header(image: [u8], label: Label, round: Round) -> Bool {
  round < label.league.round_count()
    and image.size >= header_size
    and image[..8] == magic.bytes
    and image[8] == label.league.prime
    and image[9] == round + 1
    and image[10..14] == big_endian_bytes(label.size, 4)
    and image[14..header_size] == label.digest
}

// Whether these are all the bytes of this round's disk, for a store with this label.
pub spec fn is_disk(image: [u8], label: Label, round: Round) -> Bool {
  has_header(image, label, round)
    and image.size == label.disk_size()
    and image[image.size - checksum_size..] == sha256_of(image[..image.size - checksum_size])
}

// Returns all the bytes of a disk.
pub fn seal(label: Label, round: Round, blocks: [u8]) -> List<u8> {
  require round < label.league.round_count(), blocks.size == label.blocks_size()
  claim is_disk(result, label, round) and blocks_in(result) == blocks

  var image = label.header(round)
  image.reserve(blocks.size + checksum_size)
  image.extend(blocks)
  image.extend(sha256(image))
  image
}

// Reads the header at the start of this round's disk, which may still be damaged further on.
pub fn read_header(image: [u8], round: Round) -> Label? {
  claim every label: Label { (result == label) == has_header(image, label, round) }

  if image.size < header_size or image[..8] != magic.bytes { return none }
  league = try League.of(image[8])
  if not (round < league.prime <= max_disks) or image[9] != round + 1 { return none }
  size = try FileSize.of(try image.be32(10))
  Label { league, size, digest: copy image[14..header_size] }
}

// Returns none unless this is a sound disk for the round.
pub fn verify(image: [u8], round: Round) -> Label? {
  claim every label: Label { (result == label) == is_disk(image, label, round) }

  label = try read_header(image, round)
  if image.size != label.disk_size() { return none }
  end = image.size - checksum_size
  if image[end..] != sha256(image[..end]) { return none }
  label
}

pub fn blocks_in(image: [u8]) -> [u8] { image[header_size..image.size - checksum_size] }
