import test_tabs { BrowserTab, css, role }
import ../testing/driving { add_clip, final_bars, open_story, open_tea, paste_table }
import ../testing/reading { are_apart, counts, lengths, listed_rows }
import ../testing/stories { pay_story, story_file, swap_back, swap_first_two }

with test_tabs

fn open_pay(note: Str = "") -> BrowserTab {
  tab = open_tea()
  open_story(tab, pay_story(note: note))
  tab
}

fn says_changed(tab: BrowserTab) -> Bool {
  on_page = tab.is_visible("Changed since it was sent")
  expect tab.is_visible("Back to what was sent") == on_page
  tab.click(role(:tab, "Result"))
  if tab.is_visible("Stop comparing") { tab.click("Stop comparing") }
  tab.click("Copy the story as text")
  expect (tab.copied() else "").starts_with("Changed since it was sent\nHow 5 rows") == on_page
  on_page
}

test "the note is shown as it was written, with what was hidden, and only beside the story" {
  tab = open_pay(note: "<b>Draft</b>")
  expect tab.texts(css(".received .about p"))
    == ["<b>Draft</b>", "The column badge is disguised. 1 column was left out."]
  open_story(tab, story_file("a,b\n1,2", [], [:disguise, :disguise]))
  expect tab.texts(css(".received .about p"))
    == ["The columns a, b are disguised. 0 columns were left out."]
  open_story(tab, story_file("a,b,c\n1,2,3", [], [:leave_out, :keep, :leave_out]))
  expect tab.texts(css(".received .about p"))
    == ["No column is disguised. 2 columns were left out."]
  paste_table(tab, "b\n2")
  expect tab.count(css(".received")) == 0
}

test "a story says when its order has changed, and can be put back in one step of Undo" {
  tab = open_pay()
  tab.press_in(css(".kind-average .edge"), "right")
  retimed = lengths(tab)
  expect retimed[3] != "5.0 s" and not says_changed(tab)

  tab.click(swap_first_two)
  expect final_bars(tab) == ["55", "70"]
  expect listed_rows(tab) == ["2"] and says_changed(tab)
  tab.click(swap_back)
  expect not says_changed(tab)

  tab.click(swap_first_two)
  tab.reload()
  expect says_changed(tab)
  tab.click("Back to what was sent")
  expect final_bars(tab) == ["55", "80"] and lengths(tab) == List.filled(4, Text("5.0 s"))
  expect not says_changed(tab)
  tab.click("Undo")
  expect final_bars(tab) == ["55", "70"] and lengths(tab) == retimed and says_changed(tab)
}

test "a story has changed if a clip is deleted, and hasn't once the same clip is added again" {
  tab = open_pay()
  tab.click("Average pay")
  tab.click("Delete this clip")
  expect says_changed(tab)
  add_clip(tab, "Average")
  expect not says_changed(tab)

  tab.click("Average pay")
  tab.type("Column", "dept")
  expect says_changed(tab)
  tab.click("Back to what was sent")
  expect final_bars(tab) == ["55", "80"] and counts(tab) == [0, 4, 1, 5]
}

test "a story's rows can be downloaded as they were received" {
  tab = open_pay()
  tab.click("Download all rows")
  expect tab.downloads()[0].text().replace("\"", "").lines()[..3] == [
    "Row,badge,dept,pay,In the end",
    "1,#2,Sales,,Removed by “Remove blanks in pay”",
    "2,#2,Sales,90,Counted in Average pay for Sales",
  ]
}

test "the longest title and note fit the window, and a swap doesn't move what's under them" {
  set_time_limit(120s)
  (width, height) = each((1440, 900), (390, 800))
  tab = open_tea()
  tab.resize(width, height)
  open_story(tab, pay_story(title: "W".repeat(80), note: "{"W".repeat(250)}{" word".repeat(50)}"))
  notice = tab.bounding_box(css(".received")).height
  tab.click(swap_first_two)
  expect tab.bounding_box(css(".received")).height == notice
  expect are_apart(
    tab.bounding_boxes(
      css(".masthead hgroup > *, .toolbar > button, .about p, .standing > *, .stage, .side-panel")
    )
  )

  tab.click("Examples")
  item = tab.bounding_box(css(".story-item"))
  expect item.x >= 0.0 and item.x + item.width <= F64(width)
  for part in ["html", ".masthead hgroup", ".received", ".received .note", ".story-item"] {
    expect not tab.overflows_horizontally(css(part))
  }
}

test "a note keeps its line breaks" {
  tab = open_pay(note: "One")
  line = tab.bounding_box(css(".received .note")).height
  open_story(tab, pay_story(note: "One\n\nThree"))
  expect tab.bounding_box(css(".received .note")).height.is_near(3.0 * line, 1.0)
}
