import ../rules/model { Choice, Record, story_of }
import ../rules/tasting { average, blanks, by_tea, duplicates, tell }
import ../rules/timeline { Progress }

fn at(clip: Size, percent: Int) -> Playhead { Playhead { clip, progress: percent * whole / 100 } }

test "rows count as removed one at a time, as each lands" {
  film = Film(tell([:remove_blanks([])]), 900.0, 400.0)
  removed = [0, 20, 50, 70, 100].map(percent => film.frame_at(at(0, percent)).tally.removed)
  expect removed == [0, 0, 1, 2, 3]
}

test "an average's exits are over before any dot merges" {
  film = Film(tell([average]), 900.0, 400.0)
  tally = film.frame_at(at(0, 45)).tally
  expect tally.removed == 1 and tally.merged == 0
}

test "a row's path runs from its place in the table to its bar" {
  film = Film(tell([blanks, duplicates, by_tea, average]), 900.0, 400.0)
  path = film.path_of(4)
  expect path[0] == film.layouts[0].spots[4]
  expect path.any(point => point.distance_to(film.layouts[0].spots[0]) < 1.0)
  expect path[path.size - 1].distance_to(film.layouts[4].spots[8]) < 1.0
}

test "every dot stays on the stage, and none jumps from one clip to the next" (
  first: Record,
  rest: List<Record>,
  choices: List<Choice>,
  progress: Progress,
  is_narrow: Bool,
) {
  film = Film(story_of([first] + rest, choices), if is_narrow { 340.0 } else { 900.0 }, 380.0)
  stage = Box { left: 0.0, top: 0.0, width: film.width, height: film.height }
  for clip in 0..choices.size {
    playhead = Playhead { clip, progress }
    expect film.frame_at(playhead).dots.all(dot => stage.contains(film.pose_of(dot, playhead).at))
    expect film.frame_at(at(clip, 100)).ledger == film.story.stages[clip + 1].ledger

    previous = if clip == 0 { Playhead {} } else { at(clip - 1, 100) }
    for row in 0..film.story.row_count {
      next = film.pose_of_row(row, Playhead { clip, progress: 1 })
      expect film.pose_of_row(row, previous).at.distance_to(next.at) < 0.01
    }
  }
}

test "a dot is only counted as gone once it has reached its tray, or the dot that takes it in" (
  first: Record,
  rest: List<Record>,
  choices: List<Choice>,
) {
  film = Film(story_of([first] + rest, choices), 900.0, 400.0)
  for clip, change in film.story.changes {
    for dot, move in change.moves {
      if move == :stay { continue }
      last_seen = Playhead { clip, progress: film.scenes[clip].routes[dot].flight.end - 1 }
      expect film.frame_at(last_seen).dots.has(dot)
      ends = if move is :join(into) {
        [film.pose_of(into, last_seen).at].list()
      } else {
        rows = film.story.stages[0].ledger.visible_dots()
          .filter(row => change.before.host_of(row) == dot)
        rows.map(row => film.shelf.spots[row])
      }

      expect ends.any(end => end.distance_to(film.pose_of(dot, last_seen).at) < 0.1)
    }
  }
}
