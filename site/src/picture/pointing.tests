import ../rules/tasting { average, blanks, by_tea, tell }
import ../rules/timeline { whole }
import ./scenery { scenery_of }

test "a bar, a removed row and empty space can each be pointed at" {
  film = Film(tell([blanks, by_tea, average]), 900.0, 400.0)
  playhead = Playhead { clip: 2, progress: whole }
  frame = film.frame_at(playhead)
  bars = scenery_of(film, frame, playhead).bars
  foot = Point { x: bars[1].box.center_x(), y: bars[1].box.bottom() - 5.0 }
  expect target_at(foot, film, frame, playhead, bars)?.dot == 8
  expect target_at(film.shelf.spots[1], film, frame, playhead, bars)?.dot == 1
  expect target_at(Point { x: 1.0, y: 1.0 }, film, frame, playhead, bars) is none
}
