// Draws the disks as lines of styled text. Color only helps: each picture can be read without it.
import codec
import extra/tui { Run, Style }
import ./disks { DiskArray }
import ./layout
import ./league { League, Round, Team }
import ./teams
import ./wording

pub type Line = List<Run>

pub const heading = Style { bold: true }
pub const good = Style { color: :green, bold: true }
pub const bad = Style { color: :red }
const faint = Style { dim: true }
const parity = Style { color: :yellow }

pub fn line(text: Str, style: Style = Style {}) -> Line { [Run { text, style }] }

pub fn introduction(league: League) -> List<Line> {
  members = List.filled_by(league.member_count(), team => teams.name(league, team))
  var lines: List<List<Run>> = [line("ROUND ROBIN DISK RESCUE", heading), line("")]
  for row in members.chunks(6) { lines.push(line("  {row.join(", ")},")) }
  lines + [
    line("  and their guests, the Yetis and the Zebras"),
    line(""),
    line("Each round is a disk, and each match is a block that holds one trophy record."),
    line("Guests' matches hold no records. Where a team meets the Yetis, it keeps its"),
    line("parity, which is the XOR of its records. Where it meets the Zebras, it keeps"),
    line("nothing."),
  ]
}

// A row for each disk, with the match that takes no room beside it.
pub fn fixtures(array: DiskArray) -> List<Line> {
  league = array.league
  slots = layout.slots_per_disk(league)
  rule = List.filled(slots, "─────").join("─")
  var lines: List<Line> = [line("          ┌{rule}┐", faint)]
  for round in 0..league.round_count() {
    var row = line("  disk {"{wording.disk_number(round)}".pad_end(3)}")
    for slot in 0..slots {
      row += line("│", faint) + cell(array, layout.team_in(league, round, slot), round)
    }

    row += line("│ {teams.match_label(league, league.second_guest(), round)}", faint)
    if array.lost_disks().has(round) { row += line("  smashed", bad) }
    lines.push(row)
  }

  lines + [line("          └{rule}┘", faint)]
}

fn cell(array: DiskArray, team: Team, round: Round) -> Line {
  label = teams.match_label(array.league, team, round)
  if array.block(team, round) is none { return line("░{label}░", bad) }
  line(" {label} ", if round == array.league.parity_round(team) { parity } else { Style {} })
}

// The records as the disks now have them, in two columns. Those on the `marked` disks stand out.
pub fn ledger(array: DiskArray, marked: [Round]) -> List<Line> {
  league = array.league
  var entries = List<Line>()
  for round in 0..league.round_count() {
    for slot in layout.first_data_slot(league, round)..layout.slots_per_disk(league) {
      team = layout.team_in(league, round, slot)
      label = line("  {teams.match_label(league, team, round)} ", faint)
      entries.push(
        label + contents(array, team, round, if marked.has(round) { good } else { Style {} })
      )
    }
  }

  height = entries.size.ceil_div(2)
  List.filled_by(height, row => {
    if row + height < entries.size { entries[row] + entries[row + height] } else { entries[row] }
  })
}

// A record without its line break, or the first few bytes of a parity block.
fn contents(array: DiskArray, team: Team, round: Round, style: Style) -> Line {
  width = array.block_size - 1
  block = array.block(team, round) else return line("░".repeat(width), bad)
  if round == array.league.parity_round(team) {
    return line("parity {codec.hex(block[..8])}…", parity)
  }

  line(block[..width].utf8() else panic("a record is text"), style)
}
