import test_tabs { css, open_tab, role, wait }
import ../testing/driving { open_tea }
import ../testing/reading { clips }

with test_tabs

test "keys play, skip and undo" {
  tab = open_tea()
  tab.press("l")
  tab.press_in("Time", "right")
  expect tab.value("Time") == "5200"
  tab.press("j")
  tab.press("k")
  expect tab.is_visible("Pause")
  tab.click("Swap Group by tea with Average score")
  tab.press("ctrl+z")
  expect clips(tab)[3] == "Average"
}

test "Space plays when nothing has the focus, and otherwise presses what has" {
  tab = open_tab("/")
  tab.press("space")
  expect tab.is_visible("Pause")
  tab.press_in("Forward one clip", "space")
  wait(1s)
  expect tab.value("Time") == "5000"
}

test "letters that are typed in a field aren't shortcuts" {
  tab = open_tea()
  tab.click(role(:tab, "Follow a row"))
  tab.press_in("Row number", "k")
  expect tab.is_visible("Play")
}

test "help opens and closes" {
  tab = open_tea()
  tab.click(role(:button, "Help"))
  expect tab.has_text(css("dialog"), "Play or pause")
  tab.click("Close")
  expect tab.count(css("dialog")) == 0
}
