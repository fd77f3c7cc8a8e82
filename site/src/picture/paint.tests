import ../rules/model { Choice, Record, story_of }
import ../rules/timeline { Progress }

fn dots_on(strokes: [Stroke], layers: [Layer]) -> Int {
  strokes.filter(it => layers.has(it.brush.layer)).sum(it => it.path.split('M').list().size - 1)
}

test "every dot of the frame is painted, and so is every removed row" (
  first: Record,
  rest: List<Record>,
  choices: List<Choice>,
  clip: u8,
  progress: Progress,
) {
  film = Film(story_of([first] + rest, choices), 900.0, 400.0)
  playhead = Playhead { clip: Int(clip) % max(choices.size, 1), progress }
  frame = film.frame_at(playhead)
  hues = List.filled(film.story.dots.size, 0)
  glide = Glide {}
  strokes = paint(film, frame, playhead, Look { hues, glide })

  expect dots_on(strokes, [:solid, :waiting, :dash]) == frame.dots.size
  expect dots_on(strokes, [:dropped]) == frame.tally.removed
}

// The places of the dots that are painted with some of the brushes, in order and in tenths.
fn places_of(strokes: [Stroke], is_wanted: fn(Brush) -> Bool) -> List<(Int, Int)> {
  marks = strokes.filter(it => is_wanted(it.brush)).map(it => it.path).join("")
  marks.split('M')
    .list()[1..]
    .map(mark => {
      (x, y) = mark.cut('h').0.cut(' ')
      (x.to_int() else panic("a mark has an x"), y?.to_int() else panic("a mark has a y"))
    })
    .sorted()
}

fn in_tenths(points: [Point]) -> List<(Int, Int)> {
  points
    .map(it => ((it.x * 10.0).round().to_int_clamped(), (it.y * 10.0).round().to_int_clamped()))
    .sorted()
}

test "each row is painted in its own dot or its step's tray, and is lit there if it's picked out" (
  first: Record,
  rest: List<Record>,
  choices: List<Choice>,
  clip: u8,
  percent: u8,
  picked: u8,
) {
  film = Film(story_of([first] + rest, choices), 900.0, 400.0)
  playhead = Playhead {
    clip: Int(clip) % max(choices.size, 1),
    progress: Int(percent) % 101 * whole / 100,
  }

  frame = film.frame_at(playhead)
  lit_row = Int(picked) % film.story.row_count
  is_lit = List.filled_by(film.story.row_count, row => row == lit_row)
  hues = List.filled(film.story.dots.size, 0)
  glide = Glide {}
  strokes = paint(film, frame, playhead, Look { hues, is_lit, glide })

  var rows_in = Map<Size, Int>(), in_trays = List<Point>()
  for row, fate in frame.ledger.fates[..film.story.row_count] {
    match fate {
      :visible => rows_in.get_or_insert(row, 0) += 1
      :merged(host) => rows_in.get_or_insert(host, 0) += 1
      :removed(step) => {
        spot = film.shelf.spots[row]
        expect film.shelf.trays.filter(it => it.box.contains(spot)).map(it => it.step) == [step]
        expect not in_trays.has(spot)
        in_trays.push(spot)
      }
    }
  }

  hosts = rows_in.keys()
  with_duplicates = hosts.filter(dot => dot < film.story.row_count and rows_in[dot] > 1)
  expect places_of(strokes, it => it.layer == :solid)
    == in_tenths(hosts.map(dot => film.pose_of(dot, playhead).at))
  expect places_of(strokes, it => it.layer == :halo)
    == in_tenths(with_duplicates.map(dot => film.pose_of(dot, playhead).at))
  expect places_of(strokes, it => it.layer == :dropped) == in_tenths(in_trays)
  expect places_of(strokes, it => not it.is_dim and it.layer is :solid | :dropped)
    == in_tenths([film.pose_of_row(lit_row, playhead).at])
}
