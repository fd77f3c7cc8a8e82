// Measures the drawing against its own axis, on the table that's small enough to work out by hand.
import random
import test_tabs { BrowserTab, BoundingBox, css }
import ../testing/driving { go_to_end, open_example, open_table, open_tea }
import ../testing/reading { labels }

with test_tabs

fn middle(box: BoundingBox) -> F64 { box.y + box.height / 2.0 }

// What the axis reads at a height on the screen, to one decimal.
fn reading_at(tab: BrowserTab, y: F64) -> F64 {
  lines = tab.bounding_boxes(css(".axis line"))
  step = tab.texts(css(".axis text"))[1].to_float() else panic("a tick is a number")
  ((middle(lines[0]) - y) / (middle(lines[0]) - middle(lines[1])) * step).round_to(1)
}

test "bars run from 0 to their averages, with a line where one was before a swap" {
  tab = open_tea()
  go_to_end(tab)
  tab.click("Swap Remove blanks in score with Merge duplicates by taster")
  expect labels(tab) == ["Black", "Green", "Oolong"]
  expect tab.texts(css(".lane .note")) == ["3 values", "2 values", "2 values"]

  bars = tab.bounding_boxes(css(".bar rect"))
  expect bars.map(bar => reading_at(tab, bar.y)) == [6.0, 6.5, 7.5]
  expect bars.all(bar => reading_at(tab, bar.y + bar.height) == 0.0)
  expect tab.bounding_boxes(css(".bar line")).map(line => reading_at(tab, middle(line))) == [5.0]
}

test "before they merge, numbered dots stand at their own rows' scores" {
  tab = open_tea()
  tab.type("Time", "17300")
  expect tab.texts(css(".picture .number")) == ["1", "3", "4", "5", "6", "9", "10", "12"]
  heights = tab.bounding_boxes(css(".picture .number")).map(box => reading_at(tab, middle(box)))
  expect heights == [8.0, 3.0, 9.0, 2.0, 6.0, 5.0, 9.0, 6.0]
}

// A bar for each name. The last row has no number, so a tray takes some of the stage's width.
fn open_bars(names: [Text]) -> BrowserTab {
  lines: List<Text> = List.filled_by(names.size, at => "{names[at]}\t{at + 5}")
  tab = open_table("name\tv\n{lines.join("\n")}\n{names[0]}\t", [:group(["name"]), :average("v")])
  tab.resize(1440, 900)
  go_to_end(tab)
  tab
}

fn is_inside(box: BoundingBox, outer: BoundingBox) -> Bool {
  box.x >= outer.x
    and box.y >= outer.y
    and box.x + box.width <= outer.x + outer.width
    and box.y + box.height <= outer.y + outer.height
}

// How far the names are turned, in degrees.
fn slant(tab: BrowserTab) -> F64 {
  transform = tab.attribute(css(".lane:not(.lane ~ .lane) .name"), "transform") else return 0.0
  (transform.cut_text("rotate(-").1 else "").cut(')').0.to_float()
    else panic("a name is only turned")
}

// Returns how many bars there are to each label.
fn expect_labels_clear(tab: BrowserTab) -> Int {
  words = tab.bounding_boxes(css(".lane text")).filter(box => box.width > 0.0)
  others = tab.bounding_boxes(css(".legend, .tray, .bar rect, .axis text"))
  picture = tab.bounding_box(css(".picture"))
  expect not words.is_empty() and words.all(box => is_inside(box, picture))
  expect words.all(box => not others.any(other => box.overlaps(other)))

  // The boxes of slanted names may overlap, so those have to be a line's height apart.
  (names, turn) = (tab.bounding_boxes(css(".lane .name")), slant(tab))
  places = names.map(box => box.x + if turn == 0.0 { box.width / 2.0 } else { box.width })
  if turn == 0.0 {
    for at, box in words { expect not words[..at].any(other => box.overlaps(other)) }
  } else {
    for at in 1..places.size {
      expect (places[at] - places[at - 1]) * turn.to_radians().sin() >= 13.0
    }
  }

  // They're evenly spaced, from the first bar to within a space of the last.
  bars = tab.bounding_boxes(css(".bar rect")).map(box => box.x + box.width / 2.0)
  stride = if places.size == 1 {
    bars.size
  } else {
    ((places[1] - places[0]) / (bars[1] - bars[0])).round().to_int_clamped(1)
  }

  expect places.size == bars.size.ceil_div(stride)
  for at, place in places {
    expect place.is_near(bars[at * stride], if turn == 0.0 { 2.0 } else { 8.0 })
  }

  stride
}

test "a name of two parts takes both lines where there's no room for its note" {
  tab = open_example("Averages of averages")
  tab.resize(1440, 900)
  tab.type("Time", "10000")
  expect tab.texts(css(".lane text"))[..2] == ["East · 1", "90 values"]
  tab.resize(390, 800)
  expect tab.texts(css(".lane text"))[..2] == ["East", "1"]
}

test "a tray cuts a long column name short" {
  pay = "monthly_pay_before_tax_in_euros"
  tab = open_table("id,{pay}\n1,\n2,50", [:remove_blanks([pay])])
  tab.resize(1440, 900)
  expect tab.texts(css(".tray :is(.name, .note)"))
    == ["Remove blanks", "in monthly_pay_before_tax_…"]
}

test "eighteen offices are each named whole" {
  set_time_limit(120s)
  offices: List<Text> = List.filled_by(18, at => "Office number {at + 1}")
  tab = open_bars(offices)
  expect labels(tab) == offices.sorted() and expect_labels_clear(tab) == 1
  tab.resize(390, 800)
  expect labels(tab)[0] == "Office number 1" and expect_labels_clear(tab) <= 2
}

test "forty-four ages have labels, starting with the first" {
  set_time_limit(120s)
  ages: List<Text> = List.filled_by(44, at => "{at + 21}")
  tab = open_bars(ages)
  expect labels(tab) == ages and expect_labels_clear(tab) == 1
  tab.resize(390, 800)
  expect labels(tab)[..3] == ["21", "24", "27"] and expect_labels_clear(tab) == 3
}

// Ordinary words, the widest and narrowest letters, figures, and another alphabet.
const alphabets: List<Text> = [
  "etaoinshrdlumwBT  ", "WM@", "ABCDEGHKNOQ ", "il'", "0123456789", "жшщмабвгдеЖБé ",
]

fn drawn_names(edit rng: random.Rng, alphabet: Str, count: Int, longest: Int) -> List<Text> {
  letters = alphabet.chars.list()
  var names = Set<Text>()
  for _ in 0..count {
    var name = ""
    for _ in 0..longest - rng.below(2) * rng.below(longest) {
      name.push_char(letters[rng.below(letters.size)])
    }

    if not name.is_blank() { names.add(name.words().list().join(" ")) }
  }

  names.keys()
}

test "whatever the names, labels keep clear, and up to twenty of 24 characters are whole" {
  set_time_limit(120s)
  at = each(0..alphabets.size)
  var rng = random.new(at)
  for (count, longest) in [
    (20, 24),
    (3 + rng.below(17), 4 + rng.below(20)),
    (21 + rng.below(99), 40),
  ] {
    names = drawn_names(edit rng, alphabets[at], count, longest)
    tab = open_bars(names)
    stride = expect_labels_clear(tab)
    if count <= 20 {
      expect stride == 1 and labels(tab).sorted() == names.sorted()
    }

    tab.resize(390, 800)
    _ = expect_labels_clear(tab)
    tab.close()
  }
}
