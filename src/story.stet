// Narrates the rescue of a small array, which has one record in each block.
import colors
import io
import system
import tasks
import terminal
import extra/tui
import ./choice
import ./cycle { RoundPair }
import ./drawing { Line, line }
import ./layout
import ./league { League, Round }
import ./outcome { Outcome }
import ./puzzle { Score }
import ./records
import ./simulated_array { DiskArray }
import ./wording
import ./zigzag { Step }

// Whether the player watches the program find each step, or finds them.
pub type Role = watch | play

// The input ended before any disk was picked.
pub data NothingPicked {}

type Stage { palette: colors.ColorSupport, pause: Duration }

// Prints some lines, and a blank one after them.
fn Stage.show(self, lines: [Line]) {
  for runs in lines { Console.print(tui.format_runs(runs, @palette).trim_end()) }
  Console.print("")
}

fn Stage.wait(self) {
  if Terminal.is_terminal(:output) { _ = tasks.sleep(@pause) }
}

// Returns none if the input has ended.
fn ask(question: Str) -> Text? {
  io.write_stdout("{question} ")
  answer = io.read_stdin_line(system.no_limit)

  // A terminal has echoed the player's line break.
  if answer is none or not Terminal.is_terminal(:input) { Console.print("") }
  Console.print("")
  (try answer).trim().utf8_lossy()
}

fn Stage.ask_for_disks(self, league: League) -> List<Round> {
  claim if succeeds { league.are_rounds_in_order(result) }

  loop {
    answer = ask("Which two disks will you smash (1 to {league.round_count()})?")
      else fail NothingPicked {}
    words = answer.replace(",", " ").words().map(word => copy word)
    return choice.disks(league, words) catch e {
      @show([line("Try again: {e}.", drawing.bad)])
      continue
    }
  }
}

fn Stage.narrate(self, edit array: DiskArray, plan: [Step], rounds: RoundPair?) {
  proved require zigzag.is_rescue(array.league, array.lost_disks(), plan)
  claim array.contents == old array.contents
  claim array.is_as_new()

  spec smashed = array
  if rounds is some(pair) { @show(drawing.cycle_with_key(array, pair)) }
  for done, step in plan {
    invariant every at in 0..done { not array.lacks_block(plan[at].team, plan[at].round) }

    @wait()

    // allow(slow-guard): it only loops over the disks of a small league
    array.restore(step)
    @show(drawing.restored(array, rounds, step))
  }

  proof simulated_array.no_dead_end(array, smashed.lost_disks(), plan)
}

// The cycle would give the answers away, so it's drawn last.
fn Stage.quiz(self, edit array: DiskArray, plan: [Step], rounds: RoundPair?) {
  proved require zigzag.is_rescue(array.league, array.lost_disks(), plan)
  claim array.contents == old array.contents
  claim if succeeds { array.is_as_new() }

  // Nothing that the player types leads to a step that can't be taken.
  claim before DiskArray.restore(damaged, step) { damaged.can_restore(step) }

  spec smashed = array
  var score = Score {}, has_input = true
  while puzzle.next_step(array, plan) is some(hint) {
    // Whatever the player picks, no other disk is damaged, so the plan still covers what's lost.
    invariant every round: Round {
      if array.is_damaged(round) { smashed.is_damaged(round) }
    }

    invariant if has_input { io.read_stdin_line never returned none }

    @show(drawing.still_lost(array))
    if not has_input { @wait() }
    step = @ask_for_step(array, hint, edit score, edit has_input)

    // allow(slow-guard): it only loops over the disks of a small league
    array.restore(step)
    @show(drawing.restored(array, none, step))
  }

  proof simulated_array.no_dead_end(array, smashed.lost_disks(), plan)
  @wait()
  if rounds is some(pair) { @show(drawing.cycle_with_key(array, pair)) }
  @show([line(score.summary(), drawing.heading)])
}

// An empty answer takes the hint. So does the end of the input, after which nothing is asked.
fn Stage.ask_for_step(
  self,
  array: DiskArray,
  hint: Step,
  edit score: Score,
  edit has_input: Bool,
) -> Step {
  while has_input {
    invariant if has_input { io.read_stdin_line never returned none }

    answer = ask("Which team can restore a block (or Enter for a hint)?") else {
      has_input = false
      break
    }

    if answer.is_empty() { break }
    match puzzle.judge(array, answer) {
      :right(step) => {
        score.found += 1
        return step
      }
      :miss(reason) => {
        score.misses += 1
        @show([line(reason, drawing.bad)])
      }
      :unknown_team => @show([line("Try again: give a team's initial or its name.", drawing.bad)])
    }
  }

  score.hints += 1
  hint
}

// Asks which disks to smash if none have been picked.
pub fn tell(role: Role, league: League, picked: List<Round>?, pause: Duration) -> Outcome {
  proved require if picked is some(rounds) { league.are_rounds_in_order(rounds) }
  claim if succeeds { DiskArray.plan called }
  claim before DiskArray.plan(array) { array.league == league }
  claim before DiskArray.plan(array) {
    if picked is some(rounds) {
      array.lost_disks() == rounds
    } else {
      last Stage.ask_for_disks returned rounds and array.lost_disks() == rounds
    }
  }

  claim if succeeds { (result == :unrecoverable) == (DiskArray.plan failed _) }
  claim before outcome.verify(array, original) {
    array.is_as_new() and array.contents == original.whole()
  }

  claim if succeeds and result == :rescued { outcome.verify returned _ }

  stage = Stage { palette: terminal.palette(:output), pause }
  original = records.ledger(layout.data_block_count(league) * records.record_size)
  var array = DiskArray(league, original)
  stage.show(drawing.introduction(league))
  stage.show(drawing.fixtures(array))
  stage.wait()
  stage.show(drawing.ledger(array, []))

  if picked is not none { stage.wait() }
  smashed = picked else stage.ask_for_disks(league)
  array.smash_all(smashed)
  stage.show([line("CRUNCH! You smash {wording.disks(array.lost_disks())}.", drawing.heading)])
  stage.show(drawing.fixtures(array))
  stage.show(drawing.ledger(array, []))
  stage.wait()

  plan = array.plan() catch e {
    stage.show(drawing.unrecoverable(e.lost_disks))
    return :unrecoverable
  }

  rounds: RoundPair? = if smashed is [first, second] { RoundPair { first, second } } else { none }
  stage.show([line("A team that lacks only one block can restore it, as the XOR of its others.")])
  match role {
    :watch => stage.narrate(edit array, plan, rounds)
    :play => stage.quiz(edit array, plan, rounds)
  }

  stage.wait()
  verdict = outcome.verify(array, original)
  stage.show([line("RESCUED!", drawing.heading)])
  stage.show(drawing.ledger(array, smashed))
  stage.show([line(verdict, drawing.good)])
  :rescued
}
