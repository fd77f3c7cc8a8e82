import test_tabs { BrowserTab, css, open_tab, wait }
import ../testing/driving { go_to_end, open_tea }
import ../testing/reading { on_stage, painted }

with test_tabs

test "a dot is named when it's pointed at, and followed when it's clicked" {
  tab = open_tab("/")
  tab.resize(1440, 900)
  tab.point_at(css(".picture"), 22.0, 19.0)
  expect tab.texts(css(".hovered .title")) == ["Row 1"]
  tab.pointer_down()
  tab.pointer_up()
  expect tab.texts(css(".story h3")) == ["Row 1"] and tab.texts(css(".story dd"))[0] == "P0001"

  // The ring goes with the row, and ends on top of its bar.
  go_to_end(tab)
  expect tab.is_visible("At the playhead: Merged into Average minutes for Train")
  (ring, bar) = (tab.bounding_box(css(".trace .ring")), tab.bounding_boxes(css(".bar rect"))[4])
  expect (ring.x + ring.width / 2.0).is_near(bar.x + bar.width / 2.0, 1.0)
  expect (ring.y + ring.height / 2.0).is_near(bar.y, 1.0)
}

test "a dot's tag has its cells and its duplicates, and a bar's has its figure and its rows" {
  tab = open_tea()
  tab.resize(1440, 900)
  tab.click("Merge duplicates by taster")
  tab.hover(css(".picture .number", text: "1"))
  expect tab.texts(css(".hovered text")) == ["Row 1", "Ann, Green, 8 (+1 merged)"]
  go_to_end(tab)
  tab.point_at(css(".bar.ink-2 rect"), 20.0, 60.0)
  expect tab.texts(css(".hovered text")) == ["Average score for Green", "5, holding 4 rows"]
}

test "clicking a bar lights its rows, all the way back to the table" {
  tab = open_tab("/")
  tab.resize(1440, 900)
  go_to_end(tab)
  tab.point_at(css(".bar.ink-4 rect"), 20.0, 60.0)
  tab.pointer_down()
  tab.pointer_up()
  tab.type("Time", "0")
  lit = on_stage(tab) - painted(tab, "dim")
  expect lit > 125 and tab.is_visible("Lit: {lit} rows in Average minutes for Ferry")
}

test "a swap carries the followed row to its new place, and doesn't cut to it" {
  tab = open_tea()
  tab.click("Follow Row 7")
  tab.type("Time", "15000")
  in_green = ring_x(tab)
  tab.click("Swap Merge duplicates by taster with Group by tea")
  expect ring_x(tab) == in_green
  wait(350ms)
  halfway = ring_x(tab)
  wait(1s)
  expect ring_x(tab) < halfway < in_green
}

fn ring_x(tab: BrowserTab) -> F64 {
  tab.attribute(css(".trace .ring"), "cx")?.to_float() else panic("a row is being followed")
}

test "a dot is named where it's drawn, even as it glides after a swap" {
  tab = open_tea()
  tab.resize(1440, 900)
  tab.type("Time", "15000")
  tab.click("Swap Merge duplicates by taster with Group by tea")
  tab.hover(css(".picture .number", text: "9"))
  expect tab.texts(css(".hovered .title")) == ["Row 9"]
}
