import ../rules/samples { Sample }
import ../rules/sheet { Sheet }
import ../rules/step { Step }
import ../rules/tasting { average, blanks, by_tea, tell }
import ./shelf { Shelf }

const floor = Box { left: 0.0, top: 0.0, width: 644.0, height: 444.0 }

fn are_apart(spots: [Point], radius: F64) -> Bool {
  sorted = spots.sorted_by(spot => (spot.y.ordered_bits(), spot.x.ordered_bits()))
  every at in 1..sorted.size { sorted[at].distance_to(sorted[at - 1]) >= radius * 2.0 }
}

test "at rest, every dot on show has a place of its own on the floor" {
  steps = each(Sample.commutes.steps(), [Step.group(["person"])].list())
  story = Story(Sheet.read(Sample.commutes.text()), steps)
  for index, layout in layouts_of(story, floor) {
    spots = story.stages[index].ledger.visible_dots().map(dot => layout.spots[dot])
    expect spots.all(spot => floor.contains(spot)) and are_apart(spots, layout.radius)
  }
}

test "removing rows doesn't move the others" {
  layouts = layouts_of(tell([blanks]), floor)
  expect layouts[0] == layouts[1]
}

test "a bar's height is in proportion to its average" {
  // Black averages 6, and green 5.
  spots = layouts_of(tell([by_tea, average]), floor)[2].spots
  expect ((400.0 - spots[7].y) / (400.0 - spots[8].y)).is_near(1.2, 1e-9)
}

test "each removed row has a place in the tray of its step" {
  story = Story(Sheet.read(Sample.commutes.text()), Sample.commutes.steps())
  shelf = Shelf(story, Box { left: 700.0, top: 0.0, width: 180.0, height: 300.0 })
  expect shelf.trays.map(tray => tray.step) == [0, 3]
  expect shelf.trays[0].box.bottom() < shelf.trays[1].box.top
    and shelf.trays[1].box.bottom() <= 300.0
  for row, fate in story.ending().ledger.fates {
    if fate is :removed(step) {
      expect shelf.trays.any(tray => tray.step == step and tray.box.contains(shelf.spots[row]))
    }
  }
}
