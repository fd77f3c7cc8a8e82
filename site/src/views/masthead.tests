import test_tabs { wait }
import ../testing/driving {
  choose_from_examples, final_bars, kept_in_menu, open_shop, open_story, open_tea, paste_table,
}
import ../testing/reading { clips, counts, title }
import ../testing/stories { pay_story, pay_table, swap_first_two }

with test_tabs

test "a story opens paused at the start, under its title, in one step of Undo" {
  tab = open_tea()
  tab.click("Play")
  wait(1s)
  open_story(tab, pay_story())
  wait(1s)
  expect title(tab) == "Pay by department" and tab.value("Time") == "0" and tab.is_visible("Play")
  expect counts(tab) == [5, 0, 0, 5] and final_bars(tab) == ["55", "80"]
  tab.click("Undo")
  expect title(tab) == "Tea tasting" and kept_in_menu(tab) == []
}

test "a story and someone's own table are both kept, and each is only replaced by its own kind" {
  tab = open_shop()
  open_story(tab, pay_story())
  expect kept_in_menu(tab) == ["Your table", "Pay by department"]
  tab.click(swap_first_two)
  choose_from_examples(tab, "Tea tasting")
  tab.reload()
  expect kept_in_menu(tab) == ["Your table", "Pay by department"]
  choose_from_examples(tab, "Your table")
  expect final_bars(tab) == ["2"] and clips(tab) == ["Average"]
  choose_from_examples(tab, "Pay by department")
  expect final_bars(tab) == ["55", "70"]

  paste_table(tab, "size\n4\n6")
  expect final_bars(tab) == ["5"] and kept_in_menu(tab) == ["Your table", "Pay by department"]
  choose_from_examples(tab, "Pay by department")
  expect final_bars(tab) == ["55", "70"]

  open_story(tab, pay_story(title: "Second thoughts"))
  tab.reload()
  expect final_bars(tab) == ["55", "80"] and kept_in_menu(tab) == ["Your table", "Second thoughts"]
  choose_from_examples(tab, "Your table")
  expect final_bars(tab) == ["5"]
}

test "a file that's refused is explained, and changes neither the work nor Undo" {
  whole = pay_story()
  not_a_story = "That file isn't a story. A story is the file that “Send the story” downloads."
  (file, reason) = each<(Text, Text)>(
    (pay_table, not_a_story),
    ("", not_a_story),
    (whole[..whole.size / 2], "The file is cut short or damaged. Ask for it to be sent again."),
    (
      whole.replace(`"average":"pay"`, `"average":"phone"`),
      "The story's clips don't fit its table.",
    ),
    (
      whole.replace("5000", "1"),
      "The file is damaged: its clips can't be read. There can be 10, each of 2 to 15 seconds.",
    ),
  )

  tab = open_shop()
  paste_table(tab, "shop,sales\nA,5")
  tab.click("Undo")
  saved = tab.stored(:local, "project")
  open_story(tab, file)
  expect tab.is_visible(reason) and tab.stored(:local, "project") == saved
  expect final_bars(tab) == ["2"] and tab.is_disabled("Undo") and not tab.is_disabled("Redo")
}
