// The playhead, and playing.
import ../rules/timeline { Playhead, whole }
import ./work

var place = Playhead {}
pub var is_playing = false

pub live playhead = work.timeline.nearest(@place)
pub live time = work.timeline.time_of(@playhead)
pub live is_at_end = @playhead == work.timeline.end()

pub fn seek(to: Int) {
  @is_playing = false
  @place = work.timeline.playhead_at(to)
}

pub fn pause() { @is_playing = false }

pub fn toggle() {
  if work.timeline.clips.is_empty() { return }
  if @is_at_end { @place = Playhead {} }
  @is_playing = not @is_playing
}

// Goes to the end of the clip that's under way, or else of the next one.
pub fn skip_forward() {
  seek(work.timeline.start_of(@playhead.clip + if @playhead.progress == whole { 2 } else { 1 }))
}

pub fn skip_back() { seek(work.timeline.start_of(@playhead.clip)) }

task play {
  run while @is_playing

  var last_frame = await Window.next_frame()
  while not @is_at_end {
    now = await Window.next_frame()

    // A hidden tab gets no frames, so a long gap counts as a short one.
    elapsed = (now.round() - last_frame.round()).to_int_clamped(0, 250)
    last_frame = now
    @place = work.timeline.playhead_at(@time + elapsed)
  }

  @is_playing = false
}
