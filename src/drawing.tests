import ./helpers { bytes_of, league_of }
import ./records

fn plain(lines: [Line]) -> Text {
  lines.map(runs => copy tui.format_runs(runs, :plain).trim_end()).join("\n")
}

fn example(prime: Int) -> DiskArray {
  league = league_of(prime)
  DiskArray(league, records.ledger(layout.data_block_count(league) * records.record_size))
}

test "the fixtures show which blocks are lost" {
  var array = example(5)
  array.smash(1)
  expect plain(fixtures(array)) == """
              ┌───────────┐
      disk 1  │ A-Y │ C-D │ B-Z
      disk 2  │░B-Y░│░A-C░│ D-Z  smashed
      disk 3  │ C-Y │ B-D │ A-Z
      disk 4  │ D-Y │ A-B │ C-Z
      disk 5  │ A-D │ B-C │ Y-Z
              └───────────┘
    """
}

test "the ledger has a gap for each lost record" {
  var array = example(5)
  array.smash(1)
  written = bytes_of(records.ledger(6 * records.record_size)).into_text() else panic("not text")
  drawn = plain(ledger(array, []))
  for i, record in written.lines() { expect drawn.contains(record.trim_end()) == (i != 1) }
  expect drawn.contains("A-C {"░".repeat(31)}")
}

test "a step mends one stroke of the zigzag" {
  var array = example(5)
  array.smash(0)
  array.smash(1)
  rounds = RoundPair { first: 0, second: 1 }
  expect plain(cycle_rows(array, rounds, none)) == """
      Y   C   Z   Y
       ░ ░ ░ · · ░
        A   D   B
    """

  step = Step { team: 3, round: 0 }
  array.restore(step)
  expect plain(restored(array, rounds, step)) == """
      Y   C   Z   Y  The Dingoes restore C-D, on disk 1.
       ░ ░ \\ · · ░   B-D ⊕ D-Y ⊕ A-D
        A   D   B    = 1971 Lost Ball Urn  Nell Ivers
    """
}

test "a line of just 80 columns isn't broken" {
  expect plain(unrecoverable([8, 9, 10]))
    == "Unrecoverable: disks 9, 10 and 11 are lost, and parity can only make up for two."
}
