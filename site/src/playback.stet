// Which moment of the morning is on show.
import ./design
import ./rules/clock { last_tick, ticks_a_minute }

pub table Speed | label: Str | minutes_a_second: Int {
  slow          | "Slow"     | 1
  brisk         | "Brisk"    | 3
  fast          | "Fast"     | 9
}

// Until she picks a time, the page shows the most telling moment of whichever shed she has.
var picked_tick: Int? = none
pub var is_playing = false
pub var speed = Speed.brisk

pub live tick = @picked_tick else @telling_tick
pub live now = design.moments[@tick]

live telling_tick = design.verdict.first_lukewarm?.tick else busiest_tick()

fn busiest_tick() -> Int {
  design.moments.min_by(moment => (moment.pressure, -moment.headcount().queueing))?.tick else 0
}

pub fn go_to(to: Int) {
  @is_playing = false
  @picked_tick = to.clamp(0, last_tick)
}

pub live starts_afresh = @picked_tick is none or @picked_tick == last_tick

pub fn play_or_pause() {
  if @starts_afresh { @picked_tick = 0 }
  @is_playing = not @is_playing
}

pub fn set_speed(next: Speed) { @speed = next }

task play {
  run while @is_playing

  var position = F64(@tick)
  var last_frame = await Window.next_frame()
  while @tick < last_tick {
    frame = await Window.next_frame()

    // A hidden tab gets no frames, so a long gap counts as a short one.
    seconds = min(frame - last_frame, 250.0) / 1000.0
    last_frame = frame
    position += seconds * F64(@speed.minutes_a_second * ticks_a_minute)
    @picked_tick = position.to_int_clamped(0, last_tick)
  }

  @is_playing = false
}
