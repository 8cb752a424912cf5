test "a rate is read to the hundredth, however it's spelled" {
  for (typed, hundredths) in [
    ("0", 0), ("0.01", 1), (".5", 50), ("24.", 2400), (" 24.50 ", 2450), ("+007", 700),
    ("1,250.75", 125_075), ("9999", 999_900), ("9999.00", 999_900),
  ] {
    expect read_rate(typed)?.units == hundredths
  }
}

test "a comma is never dropped or read as a point by mistake" {
  expect read_rate(each("24,5", "24,50", "0,245", "24,567", "1,2345", "1,000,0", "1,,00")) is none
}

test "a number too long for any type is refused like any other" {
  expect read_rate("9".repeat(100_000)) is none and read_percent("9".repeat(100_000)) is none
}

expect read_percent("0") == 0 and read_percent(" 200 ") == 200

test "every rate that there is reads back from what its box shows" {
  set_time_limit(120s)
  for hundredths in 0..=999_900 {
    shown = Hundredths.units(hundredths).text().without_trailing_zeros()
    expect read_rate(shown)?.units == hundredths
  }
}
