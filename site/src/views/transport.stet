// The buttons that play and skip, and the slider that scrubs.
import icons { Icon }
import ../state/player
import ../state/work

// An arrow key moves the playhead by this many milliseconds.
const nudge = 200

pub fn seconds(time: Int) -> Text { "{(F64(time) / 1000.0).to_fixed(1)} s" }

pub view Transport() {
  <div class="row transport">
    <button
      class="primary play"
      disabled={work.timeline.clips.is_empty()}
      on.click={player.toggle()}
    >
      if player.is_playing {
        <Icon name={icons.pause}/>"Pause"
      } else {
        <Icon name={icons.play}/>"Play"
      }
    </button>
    <button
      class="ghost icon"
      aria-label="Back one clip"
      data-tip="Back one clip"
      on.click={player.skip_back()}
    >
      <Icon name={icons.skip_back}/>
    </button>
    <button
      class="ghost icon"
      aria-label="Forward one clip"
      data-tip="Forward one clip"
      on.click={player.skip_forward()}
    >
      <Icon name={icons.skip_forward}/>
    </button>
    <span class="clock muted">"{seconds(player.time)} of {seconds(work.timeline.length())}"</span>
  </div>
}

pub view Scrubber() {
  <input
    class="scrubber"
    type="range"
    aria-label="Time"
    aria-valuetext={seconds(player.time)}
    min="0"
    max={work.timeline.length()}
    step="20"
    value={player.time}
    on.input={player.seek(value)}
    on.keydown.left.prevent={player.seek(player.time - nudge)}
    on.keydown.right.prevent={player.seek(player.time + nudge)}
    on.keydown.space.prevent={player.toggle()}
  />
}
