test "one 8 litre shower on a 12 litre pipe gets all its water, at 3 × (1 − 4/9) bar" {
  expect flow(800, 1200, 1200) == Flow { pressure: 167, share: 1000 }
}

test "two of them meet the pipe at 3 / (1 + 3 × 16/9) bar, and get the root of that" {
  expect flow(1600, 1200, 1200) == Flow { pressure: 47, share: 688 }
}

test "a pump whose tank is dry can only pass on what the pipe brings" {
  expect flow(2400, 5000, 9000) == Flow { pressure: 231, share: 1000 }
  expect flow(2400, 5000, 1200) == Flow { pressure: 25, share: 500 }
}

test "opening another tap never raises the pressure, or takes more than there is" (
  wanted: u16,
  more: u16,
  wide_open: u16,
  available: u16,
) {
  before = flow(wanted, Int(wide_open) + 1, available)
  after = flow(Int(wanted) + more, Int(wide_open) + 1, available)
  expect after.pressure <= before.pressure and after.share <= before.share
  expect Int(wanted) * before.share / 1000 <= available
}
