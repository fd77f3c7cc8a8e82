import ../rules/model { Choice, Record, story_of }
import ../rules/step { Step }
import ../rules/tasting { above_six, average, blanks, by_tea, duplicates, tell }
import ../rules/timeline { whole }
import ./wording { counted }

// The scenery at some point in the last step.
fn last_scenery(steps: [Step], percent: Int = 100) -> Scenery {
  film = Film(tell(steps), 900.0, 400.0)
  playhead = Playhead { clip: steps.size - 1, progress: percent * whole / 100 }
  scenery_of(film, film.frame_at(playhead), playhead)
}

fn name_of(lane: Lane) -> Text {
  :large(name) = lane.style else panic("these lanes have room for their names")
  name
}

fn notes(scenery: Scenery) -> List<Text> {
  scenery.lanes.map(lane => "{name_of(lane)}: {lane.note}")
}

test "a lane counts the dots that are in it" {
  expect notes(last_scenery([blanks])).is_empty()
  expect notes(last_scenery([blanks, by_tea], percent: 55)) == ["black: 2 dots", "green: 0 dots"]
  expect notes(last_scenery([by_tea, duplicates])) == ["black: 3 dots", "green: 3 dots"]
  expect notes(last_scenery([duplicates, by_tea, average]))
    == ["black: 2 values", "green: 2 values"]
  expect notes(last_scenery([duplicates, by_tea, average, above_six]))
    == ["black: 2 values", "green: 0 dots"]
}

test "a bar runs from the axis's 0 to its figure" {
  scenery = last_scenery([by_tea, average])
  expect scenery.bars.map(bar => bar.figure) == ["6", "5"]
  expect scenery.ticks.map(tick => tick.label) == ["0", "1", "2", "3", "4", "5", "6"]
  expect scenery.bars[1].box.top.is_near(scenery.ticks[5].y, 1e-9)
  expect scenery.bars[1].box.bottom().is_near(scenery.ticks[0].y, 1e-9)
}

test "no figure is given before its values have merged" {
  expect last_scenery([by_tea, average], percent: 70).bars.all(bar => bar.figure.is_empty())
}

test "a lane that holds several averages counts those" {
  expect notes(last_scenery([by_tea, average, Step.group([])])) == ["all rows: 2 averages"]
}

test "while rows are removed or merged, each lane counts the dots that the frame has in it" (
  first: Record,
  rest: List<Record>,
  last: Choice,
  percent: u8,
) {
  if last is :group(_) | :ungroup | :average { return }
  film = Film(story_of([first] + rest, [:group(:a), last]), 900.0, 400.0)
  playhead = Playhead { clip: 1, progress: Int(percent) % 101 * whole / 100 }
  frame = film.frame_at(playhead)
  lanes = scenery_of(film, frame, playhead).lanes
  expect lanes.size == Set.of(([first] + rest).map(it => it.a)).size
  for lane in lanes {
    dots = frame.dots.count(dot => film.story.dots[dot].cells[0].label() == name_of(lane))
    expect lane.note == counted(dots, "dot")
  }
}
