import test_tabs { open_tab, wait }
import ../testing/reading { counts }

with test_tabs

test "it plays, pauses, stops at the end and starts again" {
  tab = open_tab("/")
  tab.set_frame_rate(5)
  tab.click("Play")
  wait(3s)
  tab.click("Pause")
  paused = counts(tab)
  expect paused[2] > 0
  wait(3s)
  expect counts(tab) == paused

  tab.type("Time", "24000")
  tab.click("Play")
  wait(2s)
  expect tab.is_visible("25.0 s of 25.0 s") and tab.is_visible("Play")
  tab.click("Play")
  expect counts(tab) == [2000, 0, 0, 2000]
}

test "skipping goes from the end of one clip to the next" {
  tab = open_tab("/")
  tab.click("Forward one clip")
  tab.click("Forward one clip")
  expect tab.value("Time") == "10000"
  tab.type("Time", "12000")
  tab.click("Back one clip")
  expect tab.value("Time") == "10000"
  tab.click("Back one clip")
  expect tab.value("Time") == "5000"
}
