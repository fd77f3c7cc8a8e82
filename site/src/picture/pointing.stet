// Finds what's under the pointer.
import ../rules/timeline { Playhead }
import ./film { Film }
import ./frame { Frame }
import ./geometry { Point }
import ./glide { Glide }
import ./scene { Pose }
import ./scenery { Bar }

// A small dot can be picked from this far away.
const reach = 10.0

// The dot may be one that's on show, or a row in a tray.
pub data Target { dot: Size, pose: Pose }

pub fn target_at(
  point: Point,
  film: Film,
  frame: Frame,
  playhead: Playhead,
  glide: Glide,
  bars: [Bar],
) -> Target? {
  shown =
    frame.dots.map(dot => Target { dot, pose: glide.pose_of(dot, film.pose_of(dot, playhead)) })
  dropped = frame.dropped.map(it => Target {
    dot: it.row,
    pose: glide.pose_of(it.row, film.pose_of_row(it.row, playhead)),
  })

  near = (shown + dropped).filter(it => it.pose.at.distance_to(point) <= max(it.pose.radius, reach))
  if near.min_by(it => it.pose.at.distance_to(point).ordered_bits()) is some(nearest) {
    return nearest
  }

  bar = try bars.first_where(it => it.box.contains(point))
  shown.first_where(it => it.dot == bar.dot)
}
