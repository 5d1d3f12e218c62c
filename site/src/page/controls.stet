// The clock's controls: pause, the speeds, and a slider across the whole night.
import icons { Icon }
import ../rules/clock
import ./playback

pub view Controls() {
  <div class="controls">
    <button
      class="icon ghost"
      aria-label={if playback.is_paused { "Play" } else { "Pause" }}
      on.click={playback.toggle_pause()}
    >
      if playback.is_paused { <Icon name={icons.play}/> } else { <Icon name={icons.pause}/> }
    </button>
    <div class="timeline">
      for k, move in playback.staged.plan.night.moves key k {
        <i style.left="{F64(move.starts) * 100.0 / F64(clock.morning)}%"></i>
      }
      <input
        type="range"
        aria-label="Time of night"
        aria-valuetext={clock.show(playback.whole_minute)}
        min="0"
        max={clock.morning}
        value={playback.whole_minute}
        on.input={playback.go_to(value)}
      />
    </div>
    <div class="segmented" role="group" aria-label="Speed">
      for speed in playback.speeds {
        <button
          class="small"
          aria-pressed={playback.speed == speed}
          on.click={playback.set_speed(speed)}
        >
          "{speed}×"
        </button>
      }
    </div>
  </div>
}
