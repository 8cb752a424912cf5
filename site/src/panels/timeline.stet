// The whole morning at a glance. A slider lies unseen over the charts, so that a finger, a mouse or
// the arrow keys can all pick a time.
import ../design
import ../playback
import ../rules/clock { last_tick, ticks_a_minute, time_of_day }
import ./lanes { Lane }
import ./slider { Slider }

fn across(tick: Int) -> F64 { F64(tick) * 100.0 / F64(last_tick) }

pub view Timeline() {
  live shown = Lane.all.filter(lane => lane != :cold_tank or design.built.shed.has_pump())

  <div class="timeline">
    <dl>
      for lane in @shown {
        <div class="lane-{lane.name}">
          <dt>{lane.title}</dt><dd>{lane.reading(playback.now)}</dd>
        </div>
      }
    </dl>
    <div class="charts">
      for lane in @shown { <LaneChart lane={lane}/> }
      if design.verdict.first_lukewarm is some(first) {
        <div
          class="marker"
          class.is-late={first.tick > last_tick / 2}
          style.left="{across(first.tick)}%"
        >
          <span>"First lukewarm, {time_of_day(first.tick)}"</span>
        </div>
      }
      <div class="playhead" style.left="{across(playback.tick)}%"></div>
      <Slider
        class="scrubber"
        aria-label="Time of day"
        aria-valuetext={time_of_day(playback.tick)}
        min="0"
        max={last_tick / ticks_a_minute}
        amount={playback.tick / ticks_a_minute}
        on.set={playback.go_to(value * ticks_a_minute)}
      />
    </div>
    <div class="hours" aria-hidden="true">
      for tick in 0..=last_tick by 30 * ticks_a_minute {
        <span style.left="{across(tick)}%">{time_of_day(tick)}</span>
      }
    </div>
  </div>
}

view LaneChart(lane: Lane) {
  live chart = lane.chart(design.moments)

  <svg
    class="lane-{lane.name}"
    viewBox="0 {-@chart.top} {last_tick} {@chart.top}"
    preserveAspectRatio="none"
    aria-hidden="true"
  >
    <g transform="scale(1 -1)">
      <path class="fine" d={@chart.fine}/>
      <path class="trouble" d={@chart.trouble}/>
      if lane.least() > 0 { <path class="least" d="M0 {lane.least()}H{last_tick}"/> }
    </g>
  </svg>
}
