import ./helpers { bytes_of }

test "every name fits its column" {
  expect trophies.all(trophy => trophy.size < trophy_width)
  expect winners.all(winner => winner.size <= winner_width)
}

test "each record is a line with a season, a trophy and a winner" {
  text = bytes_of(ledger(100 * record_size)).into_text() else panic("not text")
  expect text.lines().size == 100
  for number, line in text.lines() {
    expect line[..4].to_int() == 1971 + number % 56
    expect trophies.has(line[5..20].trim()) and winners.has(line[20..].trim())
  }
}

test "a shorter ledger is the start of a longer one" (size: u8) {
  expect bytes_of(ledger(size)) == bytes_of(ledger(300))[..size]
}

test "a byte can pick any award" { expect awards.size == 256 }

fn plain_record(number: Int, award: Int) -> Text {
  "{1971 + number % 56} {trophies[award / 16].pad_end(15)}{winners[award % 16].pad_end(11)}\n"
}

// The ledger a record at a time, with no tables and no cache.
fn plain_stretch(at: Size, size: Size) -> List<u8> {
  var text = ""
  for number in at / 32..(at + size).ceil_div(32) {
    var rng = random.stream(1971, number / 448)
    for _ in 0..number % 56 { _ = rng.next() }
    text.add(plain_record(number, rng.next().be_bytes()[number / 56 % 8]))
  }

  text.bytes[at % 32..at % 32 + size]
}

test "the first page, which has all that a story shows, is drawn a record at a time" {
  var rng = random.new(1971), page = ""
  for number in 0..56 { page.add(plain_record(number, rng.below(256))) }
  expect bytes_of(ledger(page_size)) == page.bytes
}

fn check_stretch(edit records: Ledger, at: Size, size: Size) {
  var bytes = List.filled(size, u8(0xff))
  records.fill(at, edit bytes)
  expect bytes == plain_stretch(at, size)
  expect records.matches(at, bytes)
}

test "any stretches match the plain version, in any order" (stretches: List<(u32, u8)>) {
  var records = ledger(1 << 40)
  for (at, size) in stretches { check_stretch(edit records, at, size) }
}

test "stretches that cross pages and volumes" {
  var records = ledger(1 << 40)
  at = each(1, 8, 8_000_000) * page_size + each(-33, -32, -1, 0, 1)
  check_stretch(edit records, at, each(0, 1, 64, 9 * page_size + 5))
}

test "a flipped bit anywhere in a stretch doesn't match" {
  at = page_size - each(32, 40)
  var records = ledger(1 << 40), bytes = plain_stretch(at, 110)
  bytes[each(0..110)] ^= 1
  expect not records.matches(at, bytes)
}
