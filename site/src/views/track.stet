// The clips, laid end to end under the scrubber. They can be dragged, swapped and stretched.
import icons { Icon }
import extra/panes/divider { Divider }
import extra/sortable { Sortable }
import ../rules/step { Kind }
import ../rules/timeline { Clip, length_near, longest, shortest, whole }
import ../state/editing
import ../state/player
import ../state/screen
import ../state/work
import ./transport { Scrubber, seconds }

// Below this, the shortest clip would have no room for its name, and the track scrolls instead.
const least_pixels_per_second = 30.0
const most_pixels_per_second = 90.0
const track_padding = 44.0

// The scale is held still while a clip is being stretched, or its edge would run from the pointer.
data Stretch { length: Int, pixels_per_ms: F64 }

var stretch: Stretch? = none

live fitted = (screen.page_width - track_padding) / F64(max(work.timeline.length(), 1))

live pixels_per_ms = @stretch?.pixels_per_ms
  else @fitted.clamp(least_pixels_per_second / 1000.0, most_pixels_per_second / 1000.0)

// On a phone the clips are a list, and their lengths aren't drawn.
fn width_of(time: Int) -> F64 {
  if screen.is_narrow { screen.page_width - track_padding } else { F64(time) * @pixels_per_ms }
}

pub view Track() {
  live length = work.timeline.length()

  // An edge that's taken away in the middle of a drag, as by Undo, is never released.
  task end_stretch {
    restart on work.timeline.ids()

    @stretch = none
  }

  // A track that's too long for the window keeps the clip that's playing in sight.
  task follow_playing {
    run while player.is_playing
    restart on player.playhead.clip

    Window.scroll(
      "track",
      width_of(work.timeline.start_of(player.playhead.clip) - shortest).to_int_clamped(0),
      0,
    )
  }

  <div id="track" class="track" class.listed={screen.is_narrow}>
    <div class="reel" style.width="{width_of(@length)}px">
      <Scrubber/>
      <Sortable
        class="clips"
        items={work.timeline.clips}
        id={clip => clip.id}
        name={clip => clip.step.title()}
        label="Clips"
        flow={if screen.is_narrow { :down } else { :across }}
        on.move={editing.move(value.from.index, value.to.index)}
      >
        view row(clip) { <ClipCard clip={clip}/> }
      </Sortable>
      if not screen.is_narrow {
        <div class="needle" style.left="{width_of(player.time)}px"></div>
      }
      for index in 1..max(work.timeline.clips.size, 1) { <SwapButton index={index}/> }
    </div>
  </div>
}

view ClipCard(clip: Clip) {
  live index = work.timeline.index_of(clip.id) else 0
  live is_current = player.playhead.clip == @index
  live progress = if @is_current {
    player.playhead.progress
  } else if @index < player.playhead.clip {
    whole
  } else {
    0
  }

  <div
    class="clip kind-{clip.step.kind().name}"
    class.current={@is_current}
    style.width="{width_of(clip.length)}px"
  >
    <div class="played" style.width="{F64(@progress) * 100.0 / F64(whole)}%"></div>
    <div
      class="face"
      role="button"
      tabindex="0"
      aria-label={clip.step.title()}
      aria-current={@is_current}
      on.click={editing.choose(@index)}
      on.keydown.enter={editing.choose(@index)}
      on.keydown.space.prevent={editing.choose(@index)}
    >
      <strong><KindIcon kind={clip.step.kind()}/>{clip.step.kind().verb}</strong>
      <span>{clip.step.detail()}</span>
      <small>{seconds(clip.length)}</small>
    </div>
    if not screen.is_narrow { <Edge clip={clip}/> }
  </div>
}

// Each handler claims to use none of the ways to change the project, apart from retiming.
view Edge(clip: Clip) {
  fn grab() {
    claim never uses work.adjust
    claim never uses work.open
    claim never uses work.go_back
    claim never uses work.go_forward

    @stretch = Stretch { length: clip.length, pixels_per_ms: @pixels_per_ms }
  }

  fn follow(distance: Int) {
    claim never uses work.adjust
    claim never uses work.open
    claim never uses work.go_back
    claim never uses work.go_forward

    held = @stretch else return
    editing.retime(clip.id, length_near(F64(held.length) + F64(distance) / held.pixels_per_ms))
  }

  fn release() {
    claim never uses work.adjust
    claim never uses work.open
    claim never uses work.go_back
    claim never uses work.go_forward

    @stretch = none
    work.settle()
  }

  <Divider
    class="edge"
    label="Length of {clip.step.title()}"
    size={clip.length}
    least={shortest}
    most={longest}
    on.pointerdown={event.stop_propagation()}
    on.grab={grab()}
    on.move={follow(value)}
    on.release={release()}
  />
}

// It sits on the join between the clip at `index` and the one before.
view SwapButton(index: Int) {
  earlier = work.timeline.clips.get(index - 1) else return
  later = work.timeline.clips.get(index) else return

  <button
    class="swap"
    aria-label="Swap {earlier.step.title()} with {later.step.title()}"
    style.--along="{width_of(work.timeline.start_of(index))}px"
    style.--index={index}
    on.click={editing.move(index, index - 1)}
  >
    <Icon name={icons.arrow_left_right}/>"Swap"
  </button>
}

pub view KindIcon(kind: Kind) {
  <Icon
    name={match kind {
      :blanks => icons.circle_dashed
      :matching => icons.scissors
      :duplicates => icons.merge
      :group => icons.group
      :average => icons.chart_column
    }}
  />
}
