// The clips last 5, 2 and 7.3 seconds.
fn three_clips() -> Timeline {
  var timeline = Timeline([:remove_blanks([]), :group(["tea"]), :average("score")])
  timeline.retime(1, 2000)
  timeline.retime(2, 7300)
  timeline
}

test "a time falls in the clip that covers it" {
  timeline = three_clips()
  expect timeline.length() == 14_300
  expect timeline.playhead_at(-5) == Playhead {}
  expect timeline.playhead_at(5000) == Playhead { clip: 0, progress: whole }
  expect timeline.playhead_at(5500) == Playhead { clip: 1, progress: whole / 4 }
  expect timeline.playhead_at(99_000) == Playhead { clip: 2, progress: whole }
}

test "playing doesn't drift, since every time comes back from its playhead" {
  timeline = three_clips()
  expect every time in 0..=14_300 { timeline.time_of(timeline.playhead_at(time)) == time }
}

test "clips can be moved, removed and added" {
  var timeline = three_clips()
  timeline.move(2, 0)
  expect timeline.ids() == [2, 0, 1]
  timeline.remove(0)
  expect timeline.insert(2, :merge_duplicates([], :first)) == 0
  expect timeline.steps() == [:average("score"), :group(["tea"]), :merge_duplicates([], :first)]
}

test "a full timeline takes no more" {
  var timeline = Timeline(List.filled(max_clips, Step.group([])))
  expect timeline.insert(0, :group([])) is none
}

test "an empty timeline has one moment" {
  expect Timeline([]).playhead_at(3000) == Playhead {}
  expect Timeline([]).time_of(Playhead {}) == 0
}

test "only another order of the same clips can be compared with" {
  timeline = three_clips()
  expect timeline.steps_in([1, 0, 2]) == [:group(["tea"]), :remove_blanks([]), :average("score")]
  expect timeline.steps_in([0, 1, 2]) is none and timeline.steps_in([1, 0]) is none
}
