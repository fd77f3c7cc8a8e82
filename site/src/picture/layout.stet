// Where the dots rest between steps. A dot only moves when a step moves it, so the rows that have
// gone leave gaps, and the eye can keep its place.
import ../rules/grouping { Group }
import ../rules/stage { Stage }
import ../rules/story { Story }
import ./geometry { Box, Point }
import ./scale { Scale }

const widest_pitch = 64.0
const radius_per_pitch = 0.38
const narrowest_lane = 24.0
const widest_bar = 84.0

// The room that's kept for the axis on the left, and for the groups' labels underneath.
const axis_room = 44.0
pub const label_room = 44.0

pub data Layout {
  // There's a spot for each dot, which only means something if that dot is on show.
  spots: List<Point>,
  radius: F64,
  // There's a lane for each group, unless the dots are in one grid.
  lanes: List<Box> = [],
  // There's a scale once the dots are averages, each of which stands on a bar.
  scale: Scale? = none,
  bar_width: F64 = 0.0,
}

// The part of the floor that lanes stand in.
pub fn plot_of(floor: Box) -> Box {
  Box {
    ..floor,
    left: floor.left + axis_room,
    width: floor.width - axis_room,
    height: floor.height - label_room,
  }
}

// Returns a layout for each of the story's stages.
pub fn layouts_of(story: Story, floor: Box) -> List<Layout> {
  // A grid keeps clear of the labels that will appear under it.
  grid_box = Box { ..floor, height: floor.height - label_room + 6.0 }
  var layouts = [in_grid(story.stages[0], grid_box)].list()
  for index, step in story.steps {
    (previous, stage) = (layouts[index], story.stages[index + 1])
    layout = match step {
      :average(_) => as_bars(story, stage, plot_of(floor))
      :group(_) if previous.scale is some(scale) => on_scale(story, stage, plot_of(floor), scale)
      :group(_) if has_room(stage.groups, plot_of(floor)) => in_heaps(stage, plot_of(floor))
      :group(_) => in_grid(stage, grid_box)
      else => copy previous
    }

    layouts.push(layout)
  }

  layouts
}

fn has_room(groups: [Group], plot: Box) -> Bool { F64(groups.size) * narrowest_lane <= plot.width }

fn no_spots(stage: Stage) -> List<Point> {
  List.filled(stage.ledger.fates.size, Point { x: 0.0, y: 0.0 })
}

fn lanes_of(stage: Stage, plot: Box) -> List<Box> {
  List.filled_by(stage.groups.size, index => plot.slice(index, stage.groups.size))
}

// The dots are in reading order, with a space after each group.
fn in_grid(stage: Stage, floor: Box) -> Layout {
  places = max(stage.groups.sum(group => group.dots.size + 1) - 1, 1)
  var grid = floor.grid(floor.pitch_for(places, widest_pitch))

  // A few dots make a block, and not one long line.
  lines = (floor.height / grid.pitch).floor().to_int_clamped(1)
  block = (F64(places) * 2.5).sqrt().ceil().to_int_clamped(1, places)
  grid.columns = min(grid.columns, max(block, places.ceil_div(lines)))
  grid.left += (floor.width - grid.width()) / 2.0
  grid.top += (floor.height - grid.height_for(places)) / 2.0

  var spots = no_spots(stage), place = 0
  for group in stage.groups {
    for index, dot in group.dots { spots[dot] = grid.spot(place + index) }
    place += group.dots.size + 1
  }

  Layout { spots, radius: grid.pitch * radius_per_pitch }
}

// Each group is a heap of the same width, so its height shows its size.
fn in_heaps(stage: Stage, plot: Box) -> Layout {
  lanes = lanes_of(stage, plot)
  largest = stage.groups.map(group => group.dots.size).max() else 0
  heap_width = plot.width / F64(max(lanes.size, 1)) * 0.82
  pitch = plot.narrowed_to(heap_width).pitch_for(largest, widest_pitch)

  var spots = no_spots(stage)
  for index, group in stage.groups {
    var grid = lanes[index].narrowed_to(heap_width).grid(pitch)
    grid.columns = grid.columns.clamp(1, max(largest.ceil_div(3), 1))
    grid.left = lanes[index].center_x() - grid.width() / 2.0
    for place, dot in group.dots.reversed() {
      // A heap fills from the bottom, with the rows that were lowest, so that few paths cross.
      spot = grid.spot(place)
      spots[dot] = Point { x: spot.x, y: plot.bottom() - (spot.y - plot.top) }
    }
  }

  Layout { spots, radius: pitch * radius_per_pitch, lanes }
}

fn as_bars(story: Story, stage: Stage, plot: Box) -> Layout {
  on_scale(story, stage, plot, Scale.covering(story.figures_at(stage).map(((_, it)) => it.value)))
}

// The averages in a group stand side by side in its lane.
fn on_scale(story: Story, stage: Stage, plot: Box, scale: Scale) -> Layout {
  lanes = lanes_of(stage, plot)
  most = max(stage.groups.map(group => group.dots.size).max() else 1, 1)
  room = min(plot.width / F64(max(lanes.size, 1)) * 0.9 / F64(most), widest_bar / 0.75)

  var spots = no_spots(stage)
  for index, group in stage.groups {
    row = lanes[index].narrowed_to(room * F64(group.dots.size))
    for place, dot in group.dots {
      figure = story.dots[dot].figure else panic("after an average, every dot on show is one")
      spots[dot] = Point {
        x: row.slice(place, group.dots.size).center_x(),
        y: scale.y_of(figure.value, plot),
      }
    }
  }

  Layout { spots, radius: (room * 0.2).clamp(1.5, 8.0), lanes, scale, bar_width: room * 0.75 }
}
