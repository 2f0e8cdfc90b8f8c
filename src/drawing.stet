// Draws the disks as lines of styled text. Color only helps: each picture can be read without it.
import codec
import extra/tui { Run, Style }
import ./cycle { RoundPair }
import ./layout
import ./league { League, Round, Team }
import ./simulated_array { DiskArray }
import ./teams
import ./wording
import ./zigzag { Step }

pub type Line = List<Run>

const max_columns = 80

pub const heading = Style { bold: true }
pub const good = Style { color: :green, bold: true }
pub const bad = Style { color: :red }
const spotlight = Style { bold: true, reverse: true }
const faint = Style { dim: true }
const parity = Style { color: :yellow }

pub fn line(text: Str, style: Style = Style {}) -> Line { [Run { text, style }] }

pub fn introduction(league: League) -> List<Line> {
  members = List.filled_by(league.member_count(), team => teams.name(league, team))
  var lines: List<List<Run>> = [line("ROUND ROBIN DISK RESCUE", heading), line("")]
  for row in members.chunks(6) { lines.push(line("  {row.join(", ")},")) }
  lines + [
    line("  and their guests, the Yetis and the Zebras"),
    line(""),
    line("Each round is a disk, and each match is a block that holds one trophy record."),
    line("Guests' matches hold no records. Where a team meets the Yetis, it keeps its"),
    line("parity, which is the XOR of its records. Where it meets the Zebras, it keeps"),
    line("nothing."),
  ]
}

pub fn unrecoverable(lost: [Round]) -> List<Line> {
  sentence = wording.unrecoverable(lost)
  if sentence.char_count() <= max_columns { return [line(sentence, bad)] }
  wording.unrecoverable_clauses(lost).map(clause => line(clause, bad))
}

// A row for each disk, with the match that takes no room beside it.
pub fn fixtures(array: DiskArray) -> List<Line> {
  league = array.league
  rule = List.filled(layout.slots_per_disk(league), "─────").join("─")
  var lines: List<Line> = [line("          ┌{rule}┐", faint)]
  for round in 0..league.round_count() {
    var row = disk_row(array, round)
    row += line(" {teams.match_label(league, league.second_guest(), round)}", faint)
    if array.lost_disks().has(round) { row += line("  smashed", bad) }
    lines.push(row)
  }

  lines + [line("          └{rule}┘", faint)]
}

// A row for each disk that still lacks blocks. It leaves the player to find the cycle.
pub fn still_lost(array: DiskArray) -> List<Line> {
  array.lost_disks().map(round => disk_row(array, round))
}

fn disk_row(array: DiskArray, round: Round) -> Line {
  number = "{wording.disk_number(round)}"
  var row = line("  disk {number.pad_end(3)}") + line("│", faint)
  for slot in 0..layout.slots_per_disk(array.league) {
    row += cell(array, layout.team_in(array.league, round, slot), round) + line("│", faint)
  }

  row
}

fn cell(array: DiskArray, team: Team, round: Round) -> Line {
  label = teams.match_label(array.league, team, round)
  if array.block(team, round) is none { return line("░{label}░", bad) }
  line(" {label} ", if round == array.league.parity_round(team) { parity } else { Style {} })
}

// The records as the disks now have them, in two columns. Those on the `marked` disks stand out.
pub fn ledger(array: DiskArray, marked: [Round]) -> List<Line> {
  league = array.league
  var entries = List<Line>()
  for round in 0..league.round_count() {
    for slot in layout.first_data_slot(league, round)..layout.slots_per_disk(league) {
      team = layout.team_in(league, round, slot)
      label = line("  {teams.match_label(league, team, round)} ", faint)
      entries.push(
        label + contents(array, team, round, if marked.has(round) { good } else { Style {} })
      )
    }
  }

  height = entries.size.ceil_div(2)
  List.filled_by(height, row => {
    if row + height < entries.size { entries[row] + entries[row + height] } else { entries[row] }
  })
}

// A record without its line break, or the first few bytes of a parity block.
fn contents(array: DiskArray, team: Team, round: Round, style: Style) -> Line {
  width = array.block_size - 1
  block = array.block(team, round) else return line("░".repeat(width), bad)
  if round == array.league.parity_round(team) {
    return line("parity {codec.hex(block[..8])}…", parity)
  }

  line(block[..width].utf8() else panic("a record is text"), style)
}

// The cycle of the two smashed disks, with a key.
pub fn cycle_with_key(array: DiskArray, rounds: RoundPair) -> List<Line> {
  key = [
    line("Strokes down are matches on {wording.disks([rounds.first])},"),
    line("and strokes up are on {wording.disks([rounds.second])}."),
    line("░", bad) + line(" is a lost block, and ") + line("·", faint) + line(" never held one."),
  ]

  [line("These two rounds form one cycle through every team."), line("")]
    + side_by_side(cycle_rows(array, rounds, none), key)
}

// Tells of a step that has just been taken, beside the cycle if there is one.
pub fn restored(array: DiskArray, rounds: RoundPair?, step: Step) -> List<Line> {
  league = array.league
  label = teams.match_label(league, step.team, step.round)
  var sources = List<Text>()
  for round in 0..league.round_count() {
    if round != step.round and league.has_block(step.team, round) {
      sources.push(teams.match_label(league, step.team, round))
    }
  }

  caption = [
    line("The {teams.name(league, step.team)} restore {label}, on {wording.disks([step.round])}."),
    line("{sources.join(" ⊕ ")}", faint),
    line("= ") + contents(array, step.team, step.round, good),
  ]

  pair = rounds else return caption
  side_by_side(cycle_rows(array, pair, step.team), caption)
}

// Teams take turns on the top and bottom rows, with their matches between. The first guest is at
// both ends.
fn cycle_rows(array: DiskArray, rounds: RoundPair, active: Team?) -> List<Line> {
  league = array.league
  var top = line("  "), middle = line("  "), bottom = line("  ")
  for place, team in cycle.teams(league, rounds) {
    style = if team == active {
      spotlight
    } else if league.is_member(team) {
      heading
    } else {
      faint
    }

    initial = line(teams.initial(league, team), style) + line(" ")
    top += if place % 2 == 0 { initial } else { line("  ") }
    bottom += if place % 2 == 0 { line("  ") } else { initial }
    middle += line(" ")
      + stroke(array, team, rounds.after(place), if place % 2 == 0 { "\\" } else { "/" })
  }

  [
    top + line(teams.initial(league, league.first_guest()), faint),
    middle + line(" "),
    bottom + line(" "),
  ]
}

fn stroke(array: DiskArray, team: Team, round: Round, slope: Str) -> Line {
  league = array.league
  lower = min(team, league.opponent(team, round))
  if not league.has_block(lower, round) { return line("·", faint) }
  if array.block(lower, round) is none { line("░", bad) } else { line(slope, good) }
}

fn side_by_side(left: [Line], right: [Line]) -> List<Line> {
  require left.size == right.size

  List.filled_by(left.size, row => left[row] + line("  ") + right[row])
}
