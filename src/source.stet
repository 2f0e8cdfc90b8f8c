// Contents that can be had a piece at a time, so that a large array needs no copy of them.
//
// The methods may keep a cache, but the contents never change. Each core works on its own copy.
pub trait Source {
  size(self) -> Size

  // Sets `out` to the contents from `at` on.
  fill(edit self, at: Size, edit out: [u8])

  // Whether these are the contents from `at` on.
  matches(edit self, at: Size, bytes: [u8]) -> Bool
}
