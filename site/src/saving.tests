// What a person has made is still there after a reload.
import random
import test_tabs { BrowserTab, becomes_true, css, open_tab, role }
import ./testing/driving {
  add_clip, choose_from_examples, choose_mark, final_bars, keep_highest, kept_in_menu, mark_shown,
  open_merge, open_saved, open_story, open_tea, paste_table,
}
import ./testing/reading { clips, counts, figures, lengths, list_lines, outcomes }
import ./testing/stories {
  merges_parcel, merges_story, pay_story, sales_table, shop_table, story_file, swap_first_two,
}

with test_tabs

test "the table and its clips outlast a reload" {
  tab = open_tea()
  paste_table(tab, sales_table)
  tab.click("Swap Group by shop with Average sales")
  tab.reload()
  expect clips(tab)[2..] == ["Average", "Group"] and figures(tab) == ["all rows", "4", "6.25"]
}

test "two tabs don't change each other's work" {
  first = open_tea()
  second = open_tab("/")
  paste_table(second, sales_table)
  first.click("Swap Group by tea with Average score")
  expect counts(first)[3] == 12 and counts(second)[3] == 6
}

test "a reload brings back this tab's table, though another tab was changed since" {
  first = open_tea()
  paste_table(first, "shop,sales\nA,1\nB,2")
  second = open_tab("/")
  choose_from_examples(second, "Tea tasting")
  first.reload()
  expect counts(first)[3] == 2 and counts(second)[3] == 12
}

test "a value that has just been typed outlasts a reload" {
  tab = open_tab("/")
  tab.click("Remove rows where minutes is above 120")
  tab.type("Value", "60")
  tab.reload()
  expect tab.texts(css(".clip span"))[3] == "where minutes is above 60"
}

type Deed = paste | swap | type_value | retime | undo | reload

fn carry_out(tab: BrowserTab, deed: Deed, number: Int) {
  match deed {
    :paste => paste_table(tab, "taster,tea,score\nAnn,Green,{number}")
    :swap => tab.click(css(".swap:first-of-type"))
    :type_value => {
      tab.press_in(css(".kind-matching .face"), "enter")
      tab.type("Value", "{number}")
    }
    :retime => tab.press_in(css(".kind-average .edge"), "right")
    :undo => tab.press_in("Play", "ctrl+z")
    :reload => tab.reload()
  }
}

// The table and the clips, as the page shows them.
fn work_in(tab: BrowserTab) -> List<Text> {
  list_lines(tab).flat_map(line => line[..4].list()) + tab.texts(css(".clip .face"))
}

test "whatever is done in two tabs, each comes back as it was, and a third opens the last change" {
  set_time_limit(120s)
  var rng = random.new(each(1, 2, 3, 4))
  first = open_tea()
  add_clip(first, "Remove rows")
  first.reload()
  tabs = [first, open_tab("/")]
  var latest = work_in(first)
  for turn in 0..20 {
    (tab, deed) = (tabs[rng.below(2)], Deed.all[rng.below(Deed.all.size)])
    before = work_in(tab)
    carry_out(tab, deed, turn)
    if deed == :reload { expect work_in(tab) == before }
    if work_in(tab) != before { latest = work_in(tab) }
  }

  for tab in tabs {
    before = work_in(tab)
    tab.reload()
    expect work_in(tab) == before
  }

  expect work_in(open_tab("/")) == latest
}

test "a pasted table and its clips can be had back after trying an example and reloading" {
  tab = open_tea()
  paste_table(tab, "shop,sales\nA,1\nA,2\nB,4")
  tab.click("Swap Group by shop with Average sales")
  mine = work_in(tab)
  choose_from_examples(tab, "Tea tasting")
  tab.reload()
  expect counts(tab)[3] == 12
  choose_from_examples(tab, "Your table")
  expect work_in(tab) == mine
}

test "a story that's opened in an older tab doesn't cost the table that was pasted in another" {
  older = open_tea()
  if each(false, true) { paste_table(older, "size\n9") }
  newer = open_tab("/")
  paste_table(newer, shop_table)
  mine = work_in(newer)
  newer.close()
  open_story(older, pay_story())
  older.click(swap_first_two)

  later = open_tab("/")
  expect final_bars(later) == ["55", "70"]
  choose_from_examples(later, "Your table")
  expect work_in(later) == mine
}

test "going on from a story to an example doesn't cost the table that was pasted in another tab" {
  older = open_tab("/")
  open_story(older, merges_story)
  newer = open_tab("/")
  paste_table(newer, shop_table)
  newer.close()
  choose_from_examples(older, "Tea tasting")

  later = open_tab("/")
  expect later.is_visible("Rows as Moving Dots · Tea tasting")
  expect kept_in_menu(later) == ["Your table", "Shared story"]
  choose_from_examples(later, "Your table")
  expect final_bars(later) == ["2"]
}

test "work in an older tab doesn't cost the story that was opened in another" {
  older = open_tea()
  newer = open_tab("/")
  open_story(newer, pay_story())
  newer.click(swap_first_two)
  newer.close()
  paste_table(older, shop_table)

  later = open_tab("/")
  expect final_bars(later) == ["2"]
  choose_from_examples(later, "Pay by department")
  expect final_bars(later) == ["55", "70"]
}

test "a story that Undo has taken back isn't in a new tab" {
  tab = open_tea()
  open_story(tab, pay_story())
  tab.click("Undo")
  later = open_tab("/")
  later.click("Examples")
  expect later.texts(role(:menuitem)) == ["Commute survey", "Tea tasting", "Averages of averages"]
}

test "a story that there's no room to save doesn't stop someone's own work from being saved" {
  set_time_limit(120s)
  tab = open_tea()

  // This takes the test to Chromium, whose storage has a real limit.
  _ = tab.bounding_box(css(".stage"))
  paste_table(tab, shop_table)

  // Each of these characters takes six to save.
  open_story(tab, story_file("a\n{"1\n".repeat(30)}x{"\u{1}".repeat(1_000_000)}x", [], [:keep]))
  expect becomes_true(10s, () => counts(tab)[3] == 31)
  warning = "This browser has no room to save the received story, so a reload will lose it."
  expect tab.is_visible(warning)
  tab.click("Undo")
  expect not tab.is_visible(warning)
  tab.click("Redo")

  choose_from_examples(tab, "Your table")
  tab.click("Swap Merge duplicates of whole rows with Average sales")
  mine = work_in(tab)
  expect work_in(open_tab("/")) == mine
  tab.reload()
  expect work_in(tab) == mine and not tab.is_visible(warning)
}

test "saved work with a table and a story set aside opens, and has both as they were left" {
  tab = open_saved(
    `{"source":{"sample":"tea"},"mark":"guess","timeline":{"clips":[]},"set_aside":{"text":"g;v\na;1.250\nb;2.250","mark":"point","timeline":{"clips":[{"id":0,"step":{"average":"v"},"length":8000}]}},"story_aside":{"parcel":`
      + merges_parcel
      + `,"timeline":{"clips":[{"id":2,"step":{"average":"v"},"length":5000}]}}}`
  )
  expect tab.texts(css("h1")) == ["How 12 rows became 12 dots"]
  choose_from_examples(tab, "Your table")
  expect lengths(tab) == ["8.0 s"] and final_bars(tab) == ["1.75"]
  choose_from_examples(tab, "Shared story")
  expect final_bars(tab) == ["1.833"] and tab.is_visible("Changed since it was sent")
}

const old_table = `"g;v\nA;1.250\nA;2.500"`
const old_clips = `{"clips":[{"id":0,"step":{"average":"v"},"length":5000}]}`

test "work that was saved with no mark opens as Guess, and can be given one" {
  tab = open_saved(`{"source":{"pasted":` + old_table + `},"timeline":` + old_clips + `}`)
  expect final_bars(tab) == ["1,875"] and mark_shown(tab) == "guess"
  choose_mark(tab, "Point")
  expect final_bars(tab) == ["1.875"]
  choose_mark(tab, "Comma")
  expect final_bars(tab) == ["1,875"]
}

test "a table that was set aside with no mark comes back as Guess" {
  aside = `{"text":` + old_table + `,"timeline":` + old_clips + `}`
  tab = open_saved(`{"source":{"sample":"tea"},"timeline":{"clips":[]},"set_aside":` + aside + `}`)
  choose_from_examples(tab, "Your table")
  expect final_bars(tab) == ["1,875"] and mark_shown(tab) == "guess"
}

test "a merge that was saved before there was a choice is at First, and so is a new one" {
  tab = open_saved(
    `{"source":{"pasted":"id,v\na,1\na,2"},"timeline":{"clips":[{"id":0,"step":{"merge_duplicates":["id"]},"length":5000}]}}`
  )
  open_merge(tab)
  expect tab.value("Copy to keep") == "first" and outcomes(tab)[1] == "Merged into Row 1"
  keep_highest(tab, "v")
  add_clip(tab, "Merge duplicates")
  expect tab.value("Copy to keep") == "first"
}

test "saved text that's damaged gives way to the first example" {
  tab = open_tea()
  damaged = (tab.stored(:local, "project") else "").replace("score", "price")
  tab.store(:local, "project", damaged)
  tab.store(:session, "project", damaged)
  tab.reload()
  expect tab.texts(css("h1")) == ["How 2,000 rows became 6 bars"]
}
