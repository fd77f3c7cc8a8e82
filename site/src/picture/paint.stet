// Turns a frame into a few SVG paths. An element for each of thousands of dots would be too slow,
// so dots that look alike share a path, in which each is a line of no length with round ends.
import ../rules/timeline { Playhead, whole }
import ./film { Film }
import ./frame { Frame }
import ./geometry { Point }
import ./scene { Pose }

// Paths are written in tenths of a unit, since whole numbers are quicker to write and to read.
pub const tenths = 10.0

// They're painted in this order. A halo marks a row that has taken in its duplicates.
pub type Layer = trail | halo | waiting | dropped | solid

pub data Brush { layer: Layer, hue: Int, width: Int }
pub data Stroke { key brush: Brush, path: Text }

// A trail goes back to where its dot was this much earlier in the clip.
const trail_length = whole / 70

type Painting { paths: Map<Brush, Text> = Map() }

fn Painting.add_dot(edit self, layer: Layer, hue: Int, pose: Pose) {
  // Sizes are rounded, so that there are few brushes.
  width = (pose.radius * 4.0).round().to_int_clamped(2) * 5
  @paths.get_or_insert(Brush { layer, hue, width }, "").add("M{written(pose.at)}h0")
}

fn Painting.add_trail(edit self, hue: Int, from: Point, to: Pose) {
  if from.distance_to(to.at) < to.radius { return }
  width = to.radius.round().to_int_clamped(1) * 10
  @paths.get_or_insert(Brush { layer: :trail, hue, width }, "")
    .add("M{written(from)}L{written(to.at)}")
}

fn written(point: Point) -> Text {
  "{(point.x * tenths).round().to_int_clamped()} {(point.y * tenths).round().to_int_clamped()}"
}

pub fn paint(film: Film, frame: Frame, playhead: Playhead, hues: [Int]) -> List<Stroke> {
  var painting = Painting {}
  weights = frame.ledger.weights()
  earlier = Playhead { ..playhead, progress: max(playhead.progress - trail_length, 1) }
  for dot in frame.dots {
    // A new average appears when the first row reaches it.
    if weights[dot] == 0 { continue }
    pose = film.pose_of(dot, playhead)
    layer: Layer = if film.is_waiting(dot, playhead) { :waiting } else { :solid }
    painting.add_dot(layer, hues[dot], pose)
    if dot < frame.ledger.row_count and weights[dot] > 1 {
      painting.add_dot(:halo, hues[dot], Pose { ..pose, radius: pose.radius * 1.5 })
    }

    if not film.has_landed(dot, playhead) {
      painting.add_trail(hues[dot], film.pose_of(dot, earlier).at, pose)
    }
  }

  for it in frame.dropped {
    painting.add_dot(:dropped, hues[it.row], film.pose_of_row(it.row, playhead))
  }

  painting.paths.map((brush, path) => Stroke { brush, path }).sorted_by(it => Int(it.brush.layer))
}
