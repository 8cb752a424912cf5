// The morning runs from seven o'clock to ten, in ticks of ten seconds.

pub const tick_seconds = 10
pub const ticks_a_minute = 60 / tick_seconds
pub const ticks_an_hour = 60 * ticks_a_minute
pub const last_tick = 3 * ticks_an_hour

pub fn time_of_day(tick: Int) -> Text {
  minutes = 7 * 60 + tick / ticks_a_minute
  "{minutes / 60}:{(minutes % 60).zero_pad(2)}"
}

expect time_of_day(0) == "7:00"
expect time_of_day(395) == "8:05"
expect time_of_day(last_tick) == "10:00"

// Turns litres a minute into millilitres a tick.
pub fn per_tick(litres_a_minute: Int) -> Int { litres_a_minute * 1000 / ticks_a_minute }
