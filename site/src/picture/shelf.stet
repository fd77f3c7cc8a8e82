// The trays that removed rows land in. Each step that removes any has one, which bears its name.
import ../rules/story { Story }
import ./geometry { Box, Grid, Point }

pub const heading_height = 38.0
const padding = 8.0
const gap = 8.0
const widest_pitch = 22.0

// What a tray takes up if it has a single line of small dots.
pub const least_tray_height = heading_height + 8.0 + padding + gap

pub data Tray { key step: Size, box: Box }

pub data Shelf {
  trays: List<Tray>,
  // There's a spot for each row, which only means something if that row is removed.
  spots: List<Point>,
  radius: F64,
}

// Each step that removes any rows, in order, with those rows.
pub fn removals_of(story: Story) -> List<(Size, List<Size>)> {
  var rows = Map<Size, List<Size>>()
  for row, fate in story.ending().ledger.fates[..story.row_count] {
    if fate is :removed(step) { rows.get_or_insert(step, []).push(row) }
  }

  rows.map((step, removed) => (step, removed)).sorted_by(((step, _)) => step)
}

// The trays are stacked from the top of the box.
pub fn Shelf.new(story: Story, box: Box) -> Shelf {
  removals = removals_of(story)
  inside = Box { ..box, left: box.left + padding, width: box.width - 2.0 * padding }
  pitch = shared_pitch(removals.map(((_, rows)) => rows.size), inside)

  var spots = List.filled(story.row_count, Point { x: 0.0, y: 0.0 })
  var trays = List<Tray>(), top = box.top
  for (step, rows) in removals {
    grid = Grid { ..inside.grid(pitch), top: top + heading_height }
    for place, row in rows { spots[row] = grid.spot(place) }
    height = heading_height + grid.height_for(rows.size) + padding
    trays.push(Tray { step, box: Box { ..box, top, height } })
    top += height + gap
  }

  Shelf { trays, spots, radius: pitch * 0.38 }
}

// Dots are the same size in every tray, so that trays can be compared by eye.
fn shared_pitch(counts: [Int], box: Box) -> F64 {
  room = box.height - F64(counts.size) * (heading_height + padding + gap)
  var pitch = box.pitch_for(counts.sum() * 4, widest_pitch)
  while pitch > 0.1 and counts.sum(count => box.grid(pitch).height_for(count)) > room {
    pitch *= 0.97
  }

  pitch
}
