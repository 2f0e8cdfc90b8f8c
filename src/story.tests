import system { FakeEnv, FakeStdout }
import unix { FakeTerminal }
import ./helpers { league_of }

const ctrl_d = "\u{4}"

// A terminal's input. Unlike a pipe's, it can be read again after Ctrl-D has ended it.
type Keyboard { keys: List<u8> }

fn Keyboard.new(keys: Str) -> Keyboard { Keyboard { keys: keys.bytes } }

Keyboard is Stdin {
  fn read(edit self, _max_bytes: Int) -> Stdin.read {
    if @keys.is_empty() { panic("it would wait here for another key") }
    key = @keys.remove(0)
    if ctrl_d.bytes == [key] { :closed } else { :ok([key]) }
  }

  fn read_into(edit self, edit _into: [u8]) -> Stdin.read_into { panic("a prompt uses `read`") }
  fn open_file(self) -> Stdin.open_file { :stream }
  fn stat_file(self) -> Stdin.stat_file { :stream }
}

with Stdout, Console = FakeStdout.new(), Env = FakeEnv.new(), Terminal = FakeTerminal.new()

test "one Ctrl-D turns the rest of play into hints" with Stdin = Keyboard("d\n{ctrl_d}") {
  expect tell(:play, league_of(5), [0, 1], 0s) == :rescued
  expect Stdout.out.contains("You found 1 step, with 3 hints and 0 misses.")
}
