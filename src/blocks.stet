// Words for claims about bytes that are cut into blocks of one width.

// Byte `i` of a block. It's zero outside the bytes, so that a claim needn't test for that.
pub spec fn byte_in(bytes: [u8], width: Int, block: Int, i: Int) -> u8 {
  opaque
  at = block * width + i
  if 0 <= at < bytes.size { bytes[at] } else { 0 }
}

// A block's byte lies between two others' starts just when the block does.
pub proof fn lies_between(width: Int, block: Int, i: Int, from: Int, to: Int) {
  require 0 <= i < width
  claim (from * width <= block * width + i) == (from <= block)
  claim (block * width + i < to * width) == (block < to)
}

// The prover needs this to rearrange an XOR.
pub proof fn regroup(a: u8, b: u8, c: u8, d: u8) { claim (a ^ b) ^ (c ^ d) == (a ^ c) ^ (b ^ d) }
