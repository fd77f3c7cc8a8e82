// Turns a frame into a few SVG paths. An element for each of thousands of dots would be too slow,
// so dots that look alike share a path, in which each is a line of no length with round ends.
import ../rules/timeline { Playhead, whole }
import ./film { Film }
import ./frame { Frame }
import ./geometry { Point }
import ./glide { Glide }
import ./scene { Pose }

// Paths are written in tenths of a unit, since whole numbers are quicker to write and to read.
pub const tenths = 10.0

// They're painted in this order. A halo marks a row that has taken in its duplicates.
pub type Layer = trail | halo | waiting | dropped | solid | dash

pub data Brush { layer: Layer, hue: Int, is_dim: Bool, width: Int = 0 }
pub data Stroke { key brush: Brush, path: Text }

// `hues` has an entry for each dot. If some rows are in the spotlight, `is_lit` has one for each
// row.
pub data Look { hues: [Int], is_lit: [Bool] = [], glide: read Glide }

// A trail goes back to where its dot was this much earlier in the clip.
const trail_length = whole / 70

pub fn paint(film: Film, frame: Frame, playhead: Playhead, look: Look) -> List<Stroke> {
  var painting = Painting {}
  weights = frame.ledger.weights()
  is_dim = dim_dots(frame, look.is_lit)
  earlier = Playhead { ..playhead, progress: max(playhead.progress - trail_length, 1) }
  for dot in frame.dots {
    // The spotlight takes the place of a step's own fading.
    is_waiting = look.is_lit.is_empty() and film.is_waiting(dot, playhead)
    brush = Brush {
      layer: if is_waiting { :waiting } else { :solid },
      hue: look.hues[dot],
      is_dim: is_dim[dot],
    }

    pose = look.glide.pose_of(dot, film.pose_of(dot, playhead))
    if weights[dot] == 0 { painting.add_dash(brush, pose) } else { painting.add_dot(brush, pose) }
    if dot < frame.ledger.row_count and weights[dot] > 1 { painting.add_halo(brush, pose) }
    if look.glide.is_over() and not film.has_landed(dot, playhead) {
      painting.add_trail(brush, film.pose_of(dot, earlier).at, pose)
    }
  }

  for it in frame.dropped {
    brush = Brush {
      layer: :dropped,
      hue: look.hues[it.row],
      is_dim: look.is_lit.get(it.row) == false,
    }

    painting.add_dot(brush, look.glide.pose_of(it.row, film.pose_of_row(it.row, playhead)))
  }

  painting.strokes()
}

// A dot is lit if any of the rows in it is.
fn dim_dots(frame: Frame, is_lit: [Bool]) -> List<Bool> {
  var is_dim = List.filled(frame.ledger.fates.size, not is_lit.is_empty())
  for row, lit in is_lit {
    if lit and frame.ledger.host_of(row) is some(host) { is_dim[host] = false }
  }

  is_dim
}

type Painting { paths: Map<Brush, Text> = Map() }

fn Painting.add_dot(edit self, brush: Brush, pose: Pose) {
  // Sizes are rounded, so that there are few brushes.
  width = (pose.radius * 4.0).round().to_int_clamped(2) * 5
  @paths.get_or_insert(Brush { ..brush, width }, "").add("M{written(pose.at)}h0")
}

// Until a row reaches it, an average is only a dash at the mean, and can't be taken for a row.
fn Painting.add_dash(edit self, brush: Brush, pose: Pose) {
  start = Point { ..pose.at, x: pose.at.x - pose.radius * 3.0 }
  length = (pose.radius * 6.0 * tenths).round().to_int_clamped()
  @paths.get_or_insert(Brush { ..brush, layer: :dash, width: 20 }, "")
    .add("M{written(start)}h{length}")
}

fn Painting.add_halo(edit self, brush: Brush, pose: Pose) {
  @add_dot(Brush { ..brush, layer: :halo }, Pose { ..pose, radius: pose.radius * 1.5 })
}

fn Painting.add_trail(edit self, brush: Brush, from: Point, to: Pose) {
  if brush.is_dim or from.distance_to(to.at) < to.radius { return }
  width = to.radius.round().to_int_clamped(1) * 10
  @paths.get_or_insert(Brush { ..brush, layer: :trail, width }, "")
    .add("M{written(from)}L{written(to.at)}")
}

fn Painting.strokes(self) -> List<Stroke> {
  @paths
    .map((brush, path) => Stroke { brush, path })
    .sorted_by(it => (not it.brush.is_dim, Int(it.brush.layer)))
}

fn written(point: Point) -> Text {
  "{(point.x * tenths).round().to_int_clamped()} {(point.y * tenths).round().to_int_clamped()}"
}
