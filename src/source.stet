// Contents that can be had a piece at a time, so that a large array needs no copy of them.
//
// The methods may keep a cache, but the contents never change. Each core works on its own copy.
pub trait Source {
  // All of the contents at once, which only claims need.
  spec whole(self) -> [u8]

  size(self) -> Size
    claim result == @whole().size

  // Sets `out` to the contents from `at` on.
  fill(edit self, at: Size, edit out: [u8])
    claim @whole() == (old self).whole()
    claim if at + out.size <= @whole().size { out == @whole()[at..at + out.size] }

  // Whether these are the contents from `at` on.
  matches(edit self, at: Size, bytes: [u8]) -> Bool
    claim @whole() == (old self).whole()
    claim if at + bytes.size <= @whole().size { result == (bytes == @whole()[at..at + bytes.size]) }
}
