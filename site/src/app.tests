import test_tabs { css, open_tab, wait }
import ./testing/driving { add_clip, add_column, go_to_end, open_tea, paste_table }
import ./testing/reading {
  bars, caption, clips, counts, labels, listed_rows, number, on_stage, outcomes, painted,
}

with test_tabs

test "the page opens on two thousand rows, with a dot for each" {
  tab = open_tab("/")
  expect tab.texts(css("h1")) == ["How 2,000 rows became 6 bars"]
  expect caption(tab) == "The table as it came: 2,000 rows, with a dot for each."
  expect counts(tab) == [2000, 0, 0, 2000] and on_stage(tab) == 2000
}

test "README.md's first try runs as it's shown" {
  tab = open_tab("/")
  tab.set_frame_rate(5)
  paste_table(
    tab,
    "team,name,pay\nSales,Ann,\nSales,Ann,90\nSales,Bo,70\nLegal,Cy,50\nLegal,Di,60\n",
  )
  expect tab.texts(css("h1")) == ["How 5 rows became 2 bars"] and clips(tab).size == 4
  tab.click("Merge duplicates of whole rows")
  add_column(tab, "name")
  tab.click("Play")
  wait(11s)
  expect labels(tab) == ["Legal", "Sales"] and bars(tab) == ["55", "80"]
  expect outcomes(tab)[0] == "Removed by “Remove blanks in pay”"

  tab.click("Swap Remove blanks in pay with Merge duplicates by name")
  expect tab.is_visible("1 row and 1 figure changed") and listed_rows(tab) == ["2"]
  expect bars(tab) == ["55", "70"] and tab.texts(css(".bar .was")) == ["was 80"]
  expect outcomes(tab) == ["Removed by “Remove blanks in pay”"]
}

test "wherever it's scrubbed to, the counts are those of the dots that are drawn" {
  set_time_limit(120s)
  tab = open_tab("/")
  tab.type("Time", each("2600", "4200", "7400", "12400", "17600", "20000"))
  [visible, merged, removed, all] = counts(tab) else panic("there are four counts")
  expect visible + merged + removed == all
  expect on_stage(tab) == visible and painted(tab, "dropped") == removed
  expect tab.texts(css(".tray .count")).sum(number) == removed
  expect caption(tab).contains("{visible.with_commas()} dots")
}

test "as each dot lands, the caption's sentence agrees with the dots that are drawn" {
  tab = open_tea()
  var seen = Set<Int>()
  for time in 500..=10_000 by 500 {
    tab.type("Time", "{time}")
    (left, in_tray) = (on_stage(tab), painted(tab, "dropped"))
    expect tab.texts(css(".caption p"))
      == if time <= 5000 {
        ["{in_tray} of 2 rows removed, which leaves {left} dots."]
      } else {
        ["{10 - left} of 2 duplicates merged into a first copy, which leaves {left} dots."]
      }

    seen.add(left)
  }

  expect seen == Set.of([12, 11, 10, 9, 8])
}

test "the page fits a phone, where clips can still be swapped" {
  set_time_limit(120s)
  tab = open_tab("/")
  tab.resize(360, 760)
  tab.click("Swap Remove blanks in minutes with Merge duplicates by person")
  expect tab.is_visible("166 rows and 6 figures changed")
  expect not tab.overflows_horizontally(css("html"))

  tab.type("Time", "0")
  top = tab.bounding_box(css(".picture")).y - tab.bounding_box(css(".stage")).y
  tab.type("Time", each("8000", "18000", "24000"))
  expect (tab.bounding_box(css(".picture")).y - tab.bounding_box(css(".stage")).y).is_near(top, 0.5)
}

test "the largest table works, even with a bar for every row" {
  set_time_limit(120s)
  lines = List.filled_by(5000, row => "r{row},{row % 7}")
  tab = open_tab("/")
  paste_table(tab, "name,size\n{lines.join("\n")}")
  expect on_stage(tab) == 5000 and tab.texts(css("h1")) == ["How 5,000 rows became 1 bar"]

  tab.click("Merge duplicates of whole rows")
  add_clip(tab, "Group")
  add_column(tab, "name")
  go_to_end(tab)
  expect tab.texts(css("h1")) == ["How 5,000 rows became 5,000 bars"]
  expect counts(tab) == [0, 5000, 0, 5000] and on_stage(tab) == 5000
}

test "the counts add up, whatever is pressed" {
  set_time_limit(120s)
  tab = open_tea()
  tab.set_frame_rate(4)
  for _ in 0..6 {
    tab.run_random_steps(15)
    [visible, merged, removed, all] = counts(tab) else panic("there are four counts")
    expect visible + merged + removed == all
  }
}
