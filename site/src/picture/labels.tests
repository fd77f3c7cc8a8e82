import ../rules/samples { Sample }
import ../rules/sheet { Sheet }
import ./film { Film }
import ./layout { label_room }

fn film_of(names: [Text], width: F64 = 1048.0, height: F64 = 528.0) -> Film {
  table = "name\tv\n{names.map(name => "{name}\t1").join("\n")}"
  Film(Story(Sheet.read(table), [:group(["name"]), :average("v")]), width, height)
}

fn styles(names: [Text], width: F64 = 1048.0) -> List<Style> {
  film_of(names, width: width).labels[2].map(label => label.style)
}

test "the examples' names are plain, and take no room from the bars" {
  sample = each(Sample.commutes, Sample.tea, Sample.schools)
  (width, height) = each((1048.0, 528.0), (358.0, 290.0))
  film = Film(Story(Sheet.read(sample.text()), sample.steps()), width, height)
  expect film.labels.all(labels => labels.all(label => label.style is :large(_) | :small(_, _)))
  expect not film.labels[sample.steps().size].is_empty()
  expect film.plot.height == height - 24.0 - label_room
}

test "a plain name may run over its lane, but not into its neighbor" {
  expect styles(["A", "MMMMMMMMMM", "X", "Y"], width: 358.0).all(style => style is :large(_))
  expect styles(["A", "MMMMMMMMMM", "WWWWWWWWWW", "Y"], width: 358.0)
    .all(style => style is :slanted(..))
}

test "a large name is small for as long as its note doesn't fit" {
  label = Label { lane: 0, style: :large("A · b") }
  lane = Box { left: 0.0, top: 0.0, width: 30.0, height: 100.0 }
  expect label.style_over("9 dots", lane) == :large("A · b")
  expect label.style_over("10 dots", lane) == :small("A", "b")
}

test "a name goes on several lines before it's slanted, and is only cut beyond 30 characters" {
  expect styles(["Finance and Accounting", "HR", "IT"], width: 358.0) == [
    :stacked(["Finance and", "Accounting"], 49.0),
    :stacked(["HR"], 49.0),
    :stacked(["IT"], 49.0),
  ]
  texts = styles(["a".repeat(30), "b".repeat(31)], width: 358.0)
    .map(style => if style is :slanted(text, _, _, _) { text } else { "" })
  expect texts == ["a".repeat(30), "b".repeat(29) + "…"]
}

test "on any stage, labels start at the first bar, are evenly spaced, and stay under every dot" (
  count: u8,
  word: Text,
  wider: u8,
  taller: u8,
) {
  stem = word.replace("\t", " ").replace("\n", " ").replace("\r", " ")
  names: List<Text> = List.filled_by(Int(count) + 1, at => "{at}{stem}")
  film = film_of(names, width: 268.0 + F64(wider) * 4.0, height: 290.0 + F64(taller))
  lanes = film.labels[2].map(label => label.lane)
  stride = lanes.get(1) else names.size
  expect lanes == List.filled_by(names.size.ceil_div(stride), at => at * stride)

  // If they were any closer, even upright names would touch.
  expect F64(stride - 1) * film.layouts[2].lanes[0].width < line_height
  expect film.labels.all(
    labels => labels.all(label => film.plot.bottom() + label.depth() <= film.height)
  )
  expect film.plot.height >= 222.0
  expect film.layouts.all(
    layout => layout.spots.all(spot => spot.y + layout.radius <= film.plot.bottom() + 8.0)
  )
}
