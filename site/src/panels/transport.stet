// The clock, and the controls that play the morning.
import icons { Icon }
import ../playback { Speed }
import ../rules/clock { time_of_day }

pub view Transport() {
  <div class="transport">
    <button class="primary" on.click={playback.play_or_pause()}>
      if playback.is_playing {
        <Icon name={icons.pause}/> "Pause"
      } else {
        <Icon name={icons.play}/> if playback.starts_afresh {
          "Play the morning"
        } else {
          "Play on"
        }
      }
    </button>
    <strong class="clock">{time_of_day(playback.tick)}</strong>
    <div class="segmented" role="group" aria-label="Speed">
      for speed in Speed.all {
        <button
          class="small"
          aria-pressed={speed == playback.speed}
          on.click={playback.set_speed(speed)}
        >
          {speed.label}
        </button>
      }
    </div>
  </div>
}
