// The rule that retiming a clip never changes a result, from the timeline to the picture.
import ../rules/sheet { Sheet }
import ../rules/story { Story }
import ../rules/timeline { Length, Timeline }
import ./caption { shot_at }
import ./film { Film }

spec fn retimed(timeline: Timeline, id: Int, length: Length) -> Timeline {
  var changed = timeline
  changed.retime(id, length)
  changed
}

// The story has every row's fate and every figure, after each of the steps.
pub proof fn retiming_changes_no_result(sheet: Sheet, timeline: Timeline, id: Int, length: Length) {
  claim if Story(sheet, timeline.steps()) returns before {
    after = Story(sheet, retimed(timeline, id, length).steps())
    identical(after, before)
      and identical(after.figures_at(after.ending()), before.figures_at(before.ending()))
  }
}

// Each timeline has its own film here, and they needn't even be for the same screen.
pub proof fn retiming_changes_no_closing_frame(
  sheet: Sheet,
  timeline: Timeline,
  id: Int,
  length: Length,
  films: (Film, Film),
  clip: Size,
) {
  spec other = retimed(timeline, id, length)

  require clip < timeline.clips.size
  require identical(films.0.story, Story(sheet, timeline.steps()))
  require identical(films.1.story, Story(sheet, other.steps()))

  spec before = shot_at(films.0, timeline.playhead_at(timeline.start_of(clip + 1)))
  spec after = shot_at(films.1, other.playhead_at(other.start_of(clip + 1)))
  claim after.frame.ledger == before.frame.ledger
}
