test "every name fits its column" {
  expect trophies.all(trophy => trophy.size < trophy_width)
  expect winners.all(winner => winner.size <= winner_width)
}

test "each record is a line with a season, a trophy and a winner" {
  text = ledger(100 * record_size).into_text() else panic("not text")
  expect text.lines().size == 100
  for number, line in text.lines() {
    expect line[..4].to_int() == 1971 + number % 56
    expect trophies.has(line[5..20].trim()) and winners.has(line[20..].trim())
  }
}

test "a shorter ledger is the start of a longer one" (size: u8) {
  expect ledger(size) == ledger(300)[..size]
}
