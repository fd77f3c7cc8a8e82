// Measures the drawing against its own axis, on the table that's small enough to work out by hand.
import test_tabs { BrowserTab, BoundingBox, css }
import ../reading { go_to_end, open_tea }

with test_tabs

fn middle(box: BoundingBox) -> F64 { box.y + box.height / 2.0 }

// What the axis reads at a height on the screen, to one decimal.
fn reading_at(tab: BrowserTab, y: F64) -> F64 {
  lines = tab.bounding_boxes(css(".axis line"))
  step = tab.texts(css(".axis text"))[1].to_float() else panic("a tick is a number")
  ((middle(lines[0]) - y) / (middle(lines[0]) - middle(lines[1])) * step).round_to(1)
}

test "bars run from 0 to their averages, with a line where one was before a swap" {
  tab = open_tea()
  go_to_end(tab)
  tab.click("Swap Remove blanks in score with Merge duplicates by taster")
  expect tab.texts(css(".lane .name")) == ["Black", "Green", "Oolong"]
  expect tab.texts(css(".lane .note")) == ["3 values", "2 values", "2 values"]

  bars = tab.bounding_boxes(css(".bar rect"))
  expect bars.map(bar => reading_at(tab, bar.y)) == [6.0, 6.5, 7.5]
  expect bars.all(bar => reading_at(tab, bar.y + bar.height) == 0.0)
  expect tab.bounding_boxes(css(".bar line")).map(line => reading_at(tab, middle(line))) == [5.0]
}

test "before they merge, numbered dots stand at their own rows' scores" {
  tab = open_tea()
  tab.type("Time", "17300")
  expect tab.texts(css(".picture .number")) == ["1", "3", "4", "5", "6", "9", "10", "12"]
  heights = tab.bounding_boxes(css(".picture .number")).map(box => reading_at(tab, middle(box)))
  expect heights == [8.0, 3.0, 9.0, 2.0, 6.0, 5.0, 9.0, 6.0]
}
