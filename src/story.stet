// Narrates the rescue of a small array, which has one record in each block.
import colors
import io
import system
import tasks
import terminal
import extra/tui
import ./choice
import ./cycle { RoundPair }
import ./disks { DiskArray }
import ./drawing { Line, line }
import ./layout
import ./league { League, Round }
import ./outcome { Outcome }
import ./records
import ./wording

// The input ended before any disk was picked.
pub data NothingPicked {}

type Stage { palette: colors.ColorSupport, pause: Duration }

// Prints some lines, and a blank one after them.
fn Stage.show(self, lines: [Line]) {
  for runs in lines { Console.print(tui.format_runs(runs, @palette).trim_end()) }
  Console.print("")
}

fn Stage.wait(self) {
  if Terminal.is_terminal(:output) { _ = tasks.sleep(@pause) }
}

// Returns none if the input has ended.
fn ask(question: Str) -> Text? {
  io.write_stdout("{question} ")
  answer = io.read_stdin_line(system.no_limit)

  // A terminal has echoed the player's line break.
  if answer is none or not Terminal.is_terminal(:input) { Console.print("") }
  Console.print("")
  (try answer).trim().utf8_lossy()
}

fn Stage.ask_for_disks(self, league: League) -> List<Round> {
  loop {
    answer = ask("Which two disks will you smash (1 to {league.round_count()})?")
      else fail NothingPicked {}
    words = answer.replace(",", " ").words().map(word => copy word)
    return choice.disks(league, words) catch e {
      @show([line("Try again: {e}.", drawing.bad)])
      continue
    }
  }
}

// Asks which disks to smash if none have been picked.
pub fn tell(league: League, picked: List<Round>?, pause: Duration) -> Outcome {
  stage = Stage { palette: terminal.palette(:output), pause }
  original = records.ledger(layout.data_block_count(league) * records.record_size)
  var array = DiskArray(league, original)
  stage.show(drawing.introduction(league))
  stage.show(drawing.fixtures(array))
  stage.wait()
  stage.show(drawing.ledger(array, []))

  if picked is not none { stage.wait() }
  smashed = picked else stage.ask_for_disks(league)
  for round in smashed { array.smash(round) }
  stage.show([line("CRUNCH! You smash {wording.disks(smashed)}.", drawing.heading)])
  stage.show(drawing.fixtures(array))
  stage.show(drawing.ledger(array, []))
  stage.wait()

  plan = array.plan() catch e {
    stage.show([line(wording.unrecoverable(e.lost_disks), drawing.bad)])
    return :unrecoverable
  }

  rounds: RoundPair? = if smashed is [first, second] { RoundPair { first, second } } else { none }
  if rounds is some(pair) { stage.show(drawing.broken_cycle(array, pair)) }
  stage.show([line("A team that lacks only one block can restore it, as the XOR of its others.")])
  for step in plan {
    stage.wait()
    array.restore(step)
    stage.show(drawing.restored(array, rounds, step))
  }

  stage.wait()
  verdict = outcome.verify(array, original)
  stage.show([line("RESCUED!", drawing.heading)])
  stage.show(drawing.ledger(array, smashed))
  stage.show([line(verdict, drawing.good)])
  :rescued
}
