// The water's account book, in whole millilitres so that it balances exactly. The hot tank isn't in
// it, since that's always full: whatever leaves at the top is pushed out by as much coming in
// below.

pub type Water {
  // The cold tank's size, which is zero if there isn't one. It begins the morning full.
  pub readonly capacity: Int,
  pub readonly stored: Int,
  // These are totals since the morning began.
  pub readonly supplied: Int = 0,
  pub readonly drawn: Int = 0,
  // What the pipe can still give in this tick.
  pub readonly in_pipe: Int = 0,
}
  // Water drawn always equals water supplied plus the fall in storage.
  claim @drawn == @supplied + (@capacity - @stored)
  claim 0 <= @stored <= @capacity and @supplied >= 0 and @in_pipe >= 0

pub fn Water.new(capacity: Size) -> Water { Water { capacity, stored: capacity } }

pub fn Water.fall(self) -> Int { @capacity - @stored }

pub fn Water.available(self) -> Int { @in_pipe + @stored }

pub fn Water.begin_tick(edit self, from_pipe: Size) { @in_pipe = from_pipe }

// Takes from the pipe first and then from the tank, and returns how much there was.
pub fn Water.draw(edit self, wanted: Size) -> Int {
  claim result == min(wanted, old @in_pipe + old @stored)
  claim @drawn == old @drawn + result

  piped = min(wanted, @in_pipe)
  from_tank = min(wanted - piped, @stored)
  @in_pipe -= piped
  @supplied += piped
  @stored -= from_tank
  @drawn += piped + from_tank
  piped + from_tank
}

// Whatever the taps left in the pipe tops up the tank, until its ball valve shuts.
pub fn Water.end_tick(edit self) {
  refill = min(@in_pipe, @fall())
  @supplied += refill
  @stored += refill
  @in_pipe = 0
}

pub fn Water.stored_litres(self) -> Int { (@stored + 500) / 1000 }

pub data Account { drawn: Int, supplied: Int, fall: Int }

// The books in whole litres, for the page. Three figures that were each rounded by themselves might
// not add up, so the pipe's takes up the difference.
pub fn Water.account(self) -> Account {
  claim result.drawn == result.supplied + result.fall
  claim (result.drawn * 1000 - @drawn).abs() <= 500
  claim (result.fall * 1000 - (@capacity - @stored)).abs() <= 500
  claim (result.supplied * 1000 - @supplied).abs() <= 1000

  drawn = (@drawn + 500) / 1000
  fall = (@fall() + 499) / 1000
  Account { drawn, supplied: drawn - fall, fall }
}
