// The club's made-up trophy records. Each is a line of fixed width: a year, a trophy and a winner.
import random
import ./source { Source }

const season_width = "1971 ".size
const trophy_width = 15
const winner_width = 11
pub const record_size = season_width + trophy_width + winner_width + "\n".size

const first_season = 1971
const season_count = 56

const trophies: List<Str> = [
  "Wooden Spoon", "Golden Boot", "Mudlark Shield", "Founders' Cup", "Silver Whistle",
  "Rainy Day Vase", "Own Goal Medal", "Tea Urn Trophy", "Frostbite Bowl", "Last Gasp Cup",
  "Lost Ball Urn", "Captain's Mug", "Bent Flag Cup", "Offside Plate", "Half-Time Pie", "Muddy Sock",
]

const winners: List<Str> = [
  "Ada Okafor", "Bo Lindgren", "Cy Marsh", "Dot Pereira", "Eli Novak", "Fay Tanaka", "Gus Adeyemi",
  "Hal Brandt", "Ida Moreau", "Jo Quigley", "Kit Rahman", "Lou Santos", "Mo Haddad", "Nell Ivers",
  "Oz Petrov", "Pia Chandra",
]

type Record = [u8; record_size]

// A record is a season and an award, ORed together. Each has zeros in the other's columns.
const seasons = List.filled_by(season_count, i => columns(0, "{first_season + i} "))

const awards = trophies.flat_map(trophy => winners.map(winner => {
  columns(season_width, "{trophy.pad_end(trophy_width)}{winner.pad_end(winner_width)}\n")
}))

fn columns(from: Size, text: Str) -> Record {
  var record = [u8(0); record_size]
  record[from..from + text.size].copy_from(text)
  record
}

// A page has a record for each season. A volume has a random stream of its own, so that the ledger
// can be opened anywhere. It draws a number for each season, with a byte to pick each page's award.
const pages_per_volume = 8
const page_size = season_count * record_size

type Picks = [[u8; pages_per_volume]; season_count]

pub type Ledger { size: Size, open_volume: Size?, picks: Picks }
  claim if @open_volume is some(volume) { @picks == picks_of(volume) }

// A byte of the ledger, which depends only on where it is.
spec fn byte_at(at: Int) -> u8 {
  opaque
  if not (0 <= at < 1 << 60) { return 0 }
  page = at / page_size
  season = at % page_size / record_size
  record_of(picks_of(page / pages_per_volume), page % pages_per_volume, season)[at % record_size]
}

// This many bytes of records, which are the same on every run. The last may be cut short.
pub fn ledger(size: Size) -> Ledger {
  Ledger { size, open_volume: none, picks: [[0; pages_per_volume]; season_count] }
}

pub Ledger is Source {
  spec fn whole(self) -> [u8] { range_list(0, @size).map(at => byte_at(at)) }
  fn size(self) -> Size { @size }
  fn fill(edit self, at: Size, edit out: [u8]) { fill_records(edit self, at, edit out) }
  fn matches(edit self, at: Size, bytes: [u8]) -> Bool { are_records(edit self, at, bytes) }
}

simd fn fill_records(edit records: Ledger, at: Size, edit out: [u8]) {
  claim records.size == old records.size
  claim every i in 0..out.size { out[i] == byte_at(at + i) }

  records.for_each(at, out.size, (offset, record) => {
    invariant every i in 0..offset { out[i] == byte_at(at + i) }

    out.prefetch(offset + page_size)
    out[offset..offset + record.size].copy_from(record)
  })
}

simd fn are_records(edit records: Ledger, at: Size, bytes: [u8]) -> Bool {
  claim records.size == old records.size
  claim result == every i in 0..bytes.size { bytes[i] == byte_at(at + i) }

  var differences = [u8(0); record_size]
  records.for_each(at, bytes.size, (offset, record) => {
    invariant (differences == [0; record_size])
      == every i in 0..offset { bytes[i] == byte_at(at + i) }

    prove every i in offset..offset + record.size { record[i - offset] == byte_at(at + i) }
    note_differences(edit differences, bytes[offset..offset + record.size], record)
  })

  differences == [0; record_size]
}

inline fn note_differences(edit differences: Record, found: [u8], record: [u8]) {
  require found.size == record.size, record.size <= record_size
  claim (differences == [0; record_size])
    == (old differences == [0; record_size] and found == record)

  for i in 0..record.size { differences[i] |= found[i] ^ record[i] }
}

// Visits each record in a stretch of the ledger, with its offset in that stretch. Those at the ends
// may be cut short.
inline fn Ledger.for_each(edit self, at: Size, size: Size, visit: fn(Int, [u8])) {
  var done = 0
  while done < size {
    page = @turn_to((at + done) / page_size)
    first = (at + done) % page_size / record_size
    column = (at + done) % record_size
    whole = min(season_count - first, (size - done) / record_size)
    if column == 0 and whole > 0 {
      for i in 0..whole {
        visit(done + i * record_size, record_of(@picks, page, first + i))
      }

      done += whole * record_size
    } else {
      record = record_of(@picks, page, first)
      piece = record[column..].first_items(size - done)
      visit(done, piece)
      done += piece.size
    }
  }
}

// Opens the volume that has this page of the ledger, and returns the page's number there.
inline fn Ledger.turn_to(edit self, page: Size) -> Int {
  claim @size == old @size and result == page % pages_per_volume
  claim @picks == picks_of(page / pages_per_volume)

  volume = page / pages_per_volume
  if @open_volume != volume { (@open_volume, @picks) = (volume, picks_of(volume)) }
  page % pages_per_volume
}

inline fn picks_of(volume: Size) -> Picks {
  claim never panics

  var rng = random.stream(first_season, volume), all = [[u8(0); pages_per_volume]; season_count]
  for edit picks in all { picks = rng.next().be_bytes() }
  all
}

inline fn record_of(picks: Picks, page: Int, season: Int) -> Record {
  require 0 <= page < pages_per_volume, 0 <= season < season_count
  claim never panics

  var record = awards[picks[season][page]]
  for i in 0..record_size { record[i] |= seasons[season][i] }
  record
}
