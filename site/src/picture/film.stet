// A story, laid out and staged for a screen of a certain size.
import ../rules/story { Story }
import ../rules/timeline { Playhead, whole }
import ./frame { Frame }
import ./geometry { Box, Point }
import ./labels { Label, labels_of }
import ./layout { Layout, label_room, layouts_of, plot_of }
import ./scene { Pose, Scene, Set }
import ./shelf { Shelf, least_tray_height, removals_of }

const margin = 12.0
const shelf_width = 196.0

// On a narrower stage than this, the trays go under the floor and not beside it.
const narrowest_with_shelf = 640.0

// Long labels take their room from the floor, until it's down to this height.
const lowest_floor = 266.0

pub type Film {
  pub readonly story: Story,
  pub readonly width: F64,
  pub readonly height: F64,
  pub readonly plot: Box,
  pub readonly layouts: List<Layout>,
  pub readonly labels: List<List<Label>>,
  pub readonly shelf: Shelf,
  pub readonly scenes: List<Scene>,
}
  claim @scenes.size == @story.steps.size
  claim every step, scene in @scenes { scene.routes.size == @story.changes[step].moves.size }

// The film is taller than `height` if its trays or its labels need the room.
pub fn Film.new(story: Story, width: F64, height: F64) -> Film {
  claim identical(result.story, story)

  tray_count = removals_of(story).size
  var (floor, shelf_box) = divide(width, height, tray_count)
  var layouts = layouts_of(story, floor)
  labels = labels_of(story, layouts)

  // Labels depend only on the lanes' widths, so they still fit once the floor has been raised.
  extra =
    (labels.flat_map(stage => stage.map(label => label.depth())).max() else 0.0).ceil() - label_room
  if extra > 0.0 {
    (floor, shelf_box) = divide(width, max(height, lowest_floor + extra + 2.0 * margin), tray_count)
    floor.height -= extra
    layouts = layouts_of(story, floor)
  }

  shelf = Shelf(story, shelf_box)
  plot = plot_of(floor)
  scenes = List.filled_by(story.steps.size, step => {
    Scene(story, step, Set { before: layouts[step], after: layouts[step + 1], shelf, plot })
  })

  Film { story, width, height: shelf_box.bottom() + margin, plot, layouts, labels, shelf, scenes }
}

fn divide(width: F64, height: F64, tray_count: Int) -> (Box, Box) {
  all = Box {
    left: margin,
    top: margin,
    width: width - 2.0 * margin,
    height: height - 2.0 * margin,
  }

  trays_height = F64(tray_count) * least_tray_height
  if width < narrowest_with_shelf or tray_count == 0 {
    return (all, Box { ..all, top: all.bottom(), height: trays_height + min(trays_height, 50.0) })
  }

  floor = Box { ..all, width: all.width - shelf_width - 2.0 * margin }
  (
    floor,
    Box {
      ..all,
      left: all.right() - shelf_width,
      width: shelf_width,
      height: max(all.height, trays_height),
    },
  )
}

// Before the first clip has begun, the film shows the table as it came.
pub fn Film.has_begun(self, playhead: Playhead) -> Bool {
  playhead != Playhead {} and playhead.clip < @scenes.size
}

pub fn Film.frame_at(self, playhead: Playhead) -> Frame {
  claim result.ledger.row_count == @story.row_count

  // At the end of a clip, the picture is that step's result, whatever the screen and the staging.
  claim if playhead.progress == whole and playhead.clip < @story.steps.size {
    result.ledger == @story.stages[playhead.clip + 1].ledger
  }

  // Before that, a row is where the step puts it if its dot has landed, and otherwise where it was.
  claim if playhead != Playhead {} and playhead.clip < @story.steps.size {
    before = @story.changes[playhead.clip].before
    after = @story.stages[playhead.clip + 1].ledger
    result.ledger.steps_begun == playhead.clip + 1
      and result.ledger.fates.size == after.fates.size
      and every dot, fate in result.ledger.fates {
        landing = @scenes[playhead.clip].routes[before.carrier_of(dot)].flight.end
        fate == if playhead.progress >= landing { after.fates[dot] } else { before.fates[dot] }
      }
  } else {
    result.ledger == @story.stages[0].ledger
  }

  if not @has_begun(playhead) { return Frame(@story.stages[0].ledger) }
  landings = @scenes[playhead.clip].routes.map(route => route.flight.end)
  Frame.during(@story.changes[playhead.clip], landings, playhead.progress)
}

pub fn Film.pose_of(self, dot: Size, playhead: Playhead) -> Pose {
  if @has_begun(playhead) {
    return @scenes[playhead.clip].pose_of(dot, playhead.progress)
  }

  Pose { at: @layouts[0].spots[dot], radius: @layouts[0].radius }
}

// A dot that the playhead's step doesn't move has always landed.
pub fn Film.has_landed(self, dot: Size, playhead: Playhead) -> Bool {
  not @has_begun(playhead) or playhead.progress >= @scenes[playhead.clip].routes[dot].flight.end
}

pub fn Film.is_waiting(self, dot: Size, playhead: Playhead) -> Bool {
  @has_begun(playhead) and @scenes[playhead.clip].routes[dot].stands_out_from > playhead.progress
}

// Where a row is: at its own dot, at the dot that it's in, or in a tray.
pub fn Film.pose_of_row(self, row: Size, playhead: Playhead) -> Pose {
  if not @has_begun(playhead) { return @pose_of(row, playhead) }
  in_tray = Pose { at: @shelf.spots[row], radius: @shelf.radius }
  change = @story.changes[playhead.clip]
  host = change.before.host_of(row) else return in_tray
  has_landed = @has_landed(host, playhead)
  match change.moves[host] {
    :leave if has_landed => in_tray
    :join(into) if has_landed => @pose_of(into, playhead)
    else => @pose_of(host, playhead)
  }
}

// The whole way that a row goes, from the first clip to the last.
pub fn Film.path_of(self, row: Size) -> List<Point> {
  samples = 80
  var path = [@pose_of_row(row, Playhead {}).at].list()
  for clip in 0..@scenes.size {
    for sample in 1..=samples {
      at = @pose_of_row(row, Playhead { clip, progress: sample * whole / samples }).at
      if at.distance_to(path[path.size - 1]) > 0.5 { path.push(at) }
    }
  }

  path
}
