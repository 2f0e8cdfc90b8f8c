// Where each block lies on its disk.
//
// A disk has a slot for each match of its round, in order of distance from the team that meets the
// first guest. So parity comes first. The second guest's match takes no room.
import ./league { League, Round, Team }

pub fn slots_per_disk(league: League) -> Int { league.member_count() / 2 }

pub fn block_count(league: League) -> Int { slots_per_disk(league) * league.round_count() }

// There's one for each pair of members.
pub fn data_block_count(league: League) -> Int { slots_per_disk(league) * (league.prime - 2) }

// The disk where the guests meet each other has no parity.
pub fn first_data_slot(league: League, round: Round) -> Int {
  if round == league.second_guest() { 0 } else { 1 }
}

pub fn slot_of(league: League, team: Team, round: Round) -> Int {
  require round < league.round_count(), league.has_block(team, round)
  claim 0 <= result < slots_per_disk(league)
  claim (result < first_data_slot(league, round))
    == (league.opponent(team, round) == league.first_guest())

  place = distance(league, team, round)
  if place > distance(league, league.second_guest(), round) { place - 1 } else { place }
}

// Returns the lower of the two teams whose match is in this slot.
pub fn team_in(league: League, round: Round, slot: Int) -> Team {
  require round < league.round_count(), 0 <= slot < slots_per_disk(league)
  claim league.has_block(result, round) and slot_of(league, result, round) == slot

  // Nothing is stored for the second guest, and data is only stored for two members.
  claim league.is_member(result) and league.opponent(result, round) != league.second_guest()
  claim if slot >= first_data_slot(league, round) {
    league.is_member(league.opponent(result, round))
  }

  place = if slot >= distance(league, league.second_guest(), round) { slot + 1 } else { slot }
  team = if round >= place { round - place } else { round - place + league.prime }
  min(team, league.opponent(team, round))
}

// Neighboring data slots. In each one, the first team is one higher and the other is one lower.
pub data Stretch { rising: Int, falling: Int, count: Size }

// A disk's data slots, in order. They make two stretches, since the second guest's match comes just
// where the teams' numbers wrap around the circle.
pub fn stretches(league: League, round: Round) -> [Stretch; 2] {
  require round < league.round_count()
  claim first_data_slot(league, round) + result[0].count + result[1].count == slots_per_disk(league)
  claim is_stretch_at(league, round, first_data_slot(league, round), result[0])
  claim is_stretch_at(league, round, first_data_slot(league, round) + result[0].count, result[1])

  gap = distance(league, league.second_guest(), round)
  (rising, falling) = (round + gap + 1, round - gap - 1)
  [
    Stretch { rising: round + 1, falling: round - 1, count: gap - first_data_slot(league, round) },
    Stretch {
      rising: if rising < league.prime { rising } else { rising - league.prime },
      falling: if falling >= 0 { falling } else { falling + league.prime },
      count: slots_per_disk(league) - gap,
    },
  ]
}

// Each of the stretch's pairs is two members who meet in this round, and it's in their slot.
pub spec fn is_stretch_at(league: League, round: Round, slot: Int, stretch: Stretch) -> Bool {
  round < league.round_count() and every i in 0..stretch.count {
    0 <= stretch.rising + i < league.member_count()
      and 0 <= stretch.falling - i < league.member_count()
      and league.opponent(stretch.rising + i, round) == stretch.falling - i
      and slot_of(league, stretch.rising + i, round) == slot + i
  }
}

// The shorter way around the circle.
fn distance(league: League, team: Team, round: Round) -> Int {
  gap = (team - round).abs()
  min(gap, league.prime - gap)
}

// A match's two teams look for it in the same slot, and no other block overlaps it.
pub proof fn only_opponents_share_a_slot(league: League, a: Team, b: Team, round: Round) {
  require round < league.round_count(),
    league.has_block(a, round),
    league.has_block(b, round),
    a != b
  claim (slot_of(league, a, round) == slot_of(league, b, round)) == (league.opponent(a, round) == b)
}
