import test_tabs { BrowserTab, css, open_tab, wait }
import ../rules/project { Project, read_saved }
import ../testing/driving { go_to_end, open_tea }
import ../testing/reading { bars, caption, clips, counts, lengths }

with test_tabs

const first_edge = "Length of Remove blanks in minutes"

fn pull_first_edge(tab: BrowserTab, pixels: F64) {
  tab.point_at(first_edge, 7.0, 20.0)
  tab.pointer_down()
  tab.point_at(first_edge, 7.0 + pixels, 20.0)
}

test "clips can be swapped, and the swap undone and redone" {
  tab = open_tab("/")
  expect tab.is_disabled("Undo")
  tab.click("Swap Remove blanks in minutes with Merge duplicates by person")
  expect clips(tab)[..2] == ["Merge duplicates", "Remove blanks"]
  tab.click("Undo")
  expect clips(tab)[..2] == ["Remove blanks", "Merge duplicates"]
  tab.click("Redo")
  expect clips(tab)[..2] == ["Merge duplicates", "Remove blanks"] and tab.is_disabled("Redo")
}

test "a clip can be dragged past others" {
  tab = open_tab("/")
  tab.resize(1440, 900)
  tab.point_at("Remove blanks in minutes", 100.0, 20.0)
  tab.pointer_down()
  tab.point_at(css(".reel"), 400.0, 60.0)
  tab.point_at(css(".reel"), 720.0, 60.0)
  wait(300ms)
  tab.pointer_up()
  expect clips(tab) == ["Merge duplicates", "Group", "Remove blanks", "Remove rows", "Average"]
}

test "retiming changes neither the picture under the playhead nor the result" {
  tab = open_tab("/")
  go_to_end(tab)
  result = (bars(tab), counts(tab))
  tab.type("Time", "2600")
  moment = (caption(tab), counts(tab))

  pull_first_edge(tab, 130.0)
  tab.pointer_up()
  expect lengths(tab)[0] != "5.0 s" and clips(tab)[0] == "Remove blanks"
  expect (caption(tab), counts(tab)) == moment
  go_to_end(tab)
  expect (bars(tab), counts(tab)) == result

  tab.click("Undo")
  expect lengths(tab)[0] == "5.0 s" and tab.is_disabled("Undo")
}

fn saved_project(tab: BrowserTab) -> Project {
  read_saved(tab.stored(:local, "project") else "") else panic("a project has been saved")
}

test "an edge and the slider each change their own clip's length, and nothing else in the project" {
  tab = open_tea()
  tab.resize(1440, 900)

  // After this, a clip's id isn't its place.
  tab.click("Swap Merge duplicates by taster with Group by tea")
  var expected = copy saved_project(tab)
  expect expected.current.timeline.ids() == [0, 2, 1, 3]

  tab.point_at("Length of Group by tea", 7.0, 20.0)
  tab.pointer_down()
  tab.point_at("Length of Group by tea", -300.0, 20.0)
  tab.pointer_up()
  expected.current.timeline.retime(2, shortest)
  expect saved_project(tab) == expected

  tab.click("Merge duplicates by taster")
  tab.type("Length", "9100")
  expected.current.timeline.retime(1, 9100)
  expect saved_project(tab) == expected
}

test "a stretch stops at the shortest length, and Escape leaves no trace of it" {
  tab = open_tab("/")
  pull_first_edge(tab, -200.0)
  expect lengths(tab)[0] == "2.0 s"
  tab.press("escape")
  tab.pointer_up()
  expect lengths(tab)[0] == "5.0 s" and tab.is_disabled("Undo")
}

test "the needle is at the end of a clip that's clicked" {
  tab = open_tab("/")
  tab.click("Group by travel")
  expect caption(tab).starts_with("Group by travel")
  clip = tab.bounding_box(css(".clip.current"))
  expect (tab.bounding_box(css(".needle")).x + 1.0).is_near(clip.x + clip.width, 1.0)
}

test "a clip can be chosen from the keyboard" {
  tab = open_tab("/")
  tab.press_in("Group by travel", each("enter", "space"))
  expect tab.value("Time") == "15000" and tab.is_visible("Play")
}
