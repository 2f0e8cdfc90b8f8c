// The club's made-up trophy records. Each is a line of fixed width: a year, a trophy and a winner.
import random

const trophy_width = 15
const winner_width = 11
pub const record_size = "1971 ".size + trophy_width + winner_width + "\n".size

const first_season = 1971
const season_count = 56

const trophies: List<Str> = [
  "Wooden Spoon", "Golden Boot", "Mudlark Shield", "Founders' Cup", "Silver Whistle",
  "Rainy Day Vase", "Own Goal Medal", "Tea Urn Trophy", "Frostbite Bowl", "Last Gasp Cup",
  "Lost Ball Urn", "Captain's Mug", "Bent Flag Cup", "Offside Plate", "Half-Time Pie", "Muddy Sock",
]

const winners: List<Str> = [
  "Ada Okafor", "Bo Lindgren", "Cy Marsh", "Dot Pereira", "Eli Novak", "Fay Tanaka", "Gus Adeyemi",
  "Hal Brandt", "Ida Moreau", "Jo Quigley", "Kit Rahman", "Lou Santos", "Mo Haddad", "Nell Ivers",
  "Oz Petrov", "Pia Chandra",
]

// Returns this many bytes of records, which are the same on every run. The last may be cut short.
pub fn ledger(size: Size) -> List<u8> {
  seasons = List.filled_by(season_count, i => "{first_season + i} ")
  var awards = List<Text>()
  for trophy in trophies {
    for winner in winners {
      awards.push("{trophy.pad_end(trophy_width)}{winner.pad_end(winner_width)}\n")
    }
  }

  var rng = random.new(first_season), bytes = List<u8>()
  bytes.reserve(size + record_size)
  for number in 0..size.ceil_div(record_size) {
    bytes.extend(seasons[number % season_count])
    bytes.extend(awards[rng.below(awards.size)])
  }

  bytes.truncate(size)
  bytes
}
