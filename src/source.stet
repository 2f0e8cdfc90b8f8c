// Contents that can be had a piece at a time, so that a large array needs no copy of them.
//
// The methods may keep a cache, but the contents never change. Each core works on its own copy.
pub trait Source {
  // All of the contents at once, which only claims need.
  spec whole(self) -> [u8]

  size(self) -> Size
    claim result == @whole().size

  // Sets `out` to the contents from `at` on.
  fill(edit self, at: Size, edit out: [u8])
    claim @whole() == (old self).whole()
    claim if at + out.size <= @whole().size { out == @whole()[at..at + out.size] }

  // Whether these are the contents from `at` on.
  matches(edit self, at: Size, bytes: [u8]) -> Bool
    claim @whole() == (old self).whole()
    claim if at + bytes.size <= @whole().size { result == (bytes == @whole()[at..at + bytes.size]) }
}

// Any bytes, as the contents of an array.
pub data Given { bytes: [u8] }

pub fn Given.new(bytes: [u8]) -> Given { Given { bytes } }

pub Given is Source {
  spec fn whole(self) -> [u8] { @bytes }
  fn size(self) -> Size { @bytes.size }
  fn fill(edit self, at: Size, edit out: [u8]) { out.copy_from(@bytes[at..at + out.size]) }
  fn matches(edit self, at: Size, bytes: [u8]) -> Bool { bytes == @bytes[at..at + bytes.size] }
}
