// The rule that retiming a clip never changes a result, from the clip's edge to the picture.
import ../rules/timeline { Length, Timeline }
import ./film { Film }

spec fn retimed(timeline: Timeline, id: Int, length: Length) -> Timeline {
  var changed = timeline
  changed.retime(id, length)
  changed
}

// A film is made from the steps alone, so the one film serves both timelines.
pub proof fn retiming_changes_no_result(
  film: Film,
  timeline: Timeline,
  id: Int,
  length: Length,
  clip: Size,
) {
  require film.story.steps == timeline.steps() and clip < timeline.clips.size

  spec other = retimed(timeline, id, length)
  claim other.steps() == film.story.steps
  claim film.frame_at(other.playhead_at(other.start_of(clip + 1))).ledger
    == film.frame_at(timeline.playhead_at(timeline.start_of(clip + 1))).ledger
}
