import ../rules/model { Choice, Record, story_of }
import ../rules/tasting { average, blanks, by_tea, tell }
import ../rules/timeline { Progress, whole }
import ./paint { Look, paint, tenths }
import ./scenery { scenery_of }

test "a bar, a removed row and empty space can each be pointed at" {
  film = Film(tell([blanks, by_tea, average]), 900.0, 400.0)
  playhead = Playhead { clip: 2, progress: whole }
  frame = film.frame_at(playhead)
  bars = scenery_of(film, frame, playhead).bars
  foot = Point { x: bars[1].box.center_x(), y: bars[1].box.bottom() - 5.0 }
  expect target_at(foot, film, frame, playhead, Glide {}, bars)?.dot == 8
  expect target_at(film.shelf.spots[1], film, frame, playhead, Glide {}, bars)?.dot == 1
  expect target_at(Point { x: 1.0, y: 1.0 }, film, frame, playhead, Glide {}, bars) is none
}

test "wherever a dot is painted, pointing there finds a dot in that place" (
  first: Record,
  rest: List<Record>,
  choices: List<Choice>,
  progress: Progress,
) {
  film = Film(story_of([first] + rest.first_items(20), choices.first_items(4)), 900.0, 400.0)
  playhead = Playhead { clip: max(film.story.steps.size - 1, 0), progress }
  frame = film.frame_at(playhead)
  from = List.filled_by(film.story.row_count, row => film.pose_of_row(row, Playhead {}))
  glide = Glide { from, amount: each(0.0, 0.5, 1.0) }
  hues = List.filled(film.story.dots.size, 0)
  for stroke in paint(film, frame, playhead, Look { hues, glide }) {
    if stroke.brush.layer is :trail | :dash { continue }
    for mark in stroke.path.split('M').list()[1..] {
      [x, y] = mark.cut('h').0.words().list().filter_map(it => it.to_float())
        else panic("a mark has an x and a y")
      point = Point { x: x / tenths, y: y / tenths }
      found = target_at(point, film, frame, playhead, glide, [])
      expect found is some(target) and target.pose.at.distance_to(point) < 0.1
    }
  }
}
