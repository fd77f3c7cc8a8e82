// What a person has made is still there after a reload.
import random
import test_tabs { BrowserTab, becomes_true, css, open_tab, role }
import ./rules/keeping { Keep }
import ./rules/step { Step, highest }
import ./testing/driving {
  add_clip, choose_from_examples, final_bars, kept_in_menu, open_saved, open_story, open_table,
  open_tea, paste_table,
}
import ./testing/reading { clips, counts, lengths, list_lines }
import ./testing/stories {
  merges_parcel, merges_story, pay_story, shop, story_file, swap_first_two,
}

with test_tabs

test "a reload brings back this tab's table, though another tab was changed since" {
  first = open_tea()
  paste_table(first, "shop,sales\nA,1\nB,2")
  second = open_tab("/")
  choose_from_examples(second, "Tea tasting")
  first.reload()
  expect counts(first)[3] == 2 and counts(second)[3] == 12
}

test "a value that has just been typed outlasts a reload" {
  tab = open_tab("/")
  tab.click("Remove rows where minutes is above 120")
  tab.type("Value", "60")
  tab.reload()
  expect tab.texts(css(".clip span"))[3] == "where minutes is above 60"
}

type Deed = paste | swap | type_value | retime | undo | reload

fn carry_out(tab: BrowserTab, deed: Deed, number: Int) {
  match deed {
    :paste => paste_table(tab, "taster,tea,score\nAnn,Green,{number}")
    :swap => tab.click(css(".swap:first-of-type"))
    :type_value => {
      tab.press_in(css(".kind-matching .face"), "enter")
      tab.type("Value", "{number}")
    }
    :retime => tab.press_in(css(".kind-average .edge"), "right")
    :undo => tab.press_in("Play", "ctrl+z")
    :reload => tab.reload()
  }
}

// The table and the clips, as the page shows them.
fn work_in(tab: BrowserTab) -> List<Text> {
  list_lines(tab).flat_map(line => line[..4].list()) + tab.texts(css(".clip .face"))
}

test "whatever is done in two tabs, each comes back as it was, and a third opens the last change" {
  set_time_limit(120s)
  var rng = random.new(each(1, 2, 3, 4))
  first = open_tea()
  add_clip(first, "Remove rows")
  first.reload()
  tabs = [first, open_tab("/")]
  var latest = work_in(first)
  for turn in 0..20 {
    (tab, deed) = (tabs[rng.below(2)], Deed.all[rng.below(Deed.all.size)])
    before = work_in(tab)
    carry_out(tab, deed, turn)
    if deed == :reload { expect work_in(tab) == before }
    if work_in(tab) != before { latest = work_in(tab) }
  }

  for tab in tabs {
    before = work_in(tab)
    tab.reload()
    expect work_in(tab) == before
  }

  expect work_in(open_tab("/")) == latest
}

test "a pasted table and its clips can be had back after trying an example and reloading" {
  tab = open_tea()
  paste_table(tab, "shop,sales\nA,1\nA,2\nB,4")
  tab.click("Swap Group by shop with Average sales")
  mine = work_in(tab)
  choose_from_examples(tab, "Tea tasting")
  tab.reload()
  expect counts(tab)[3] == 12
  choose_from_examples(tab, "Your table")
  expect work_in(tab) == mine
}

test "adding a column to the current table keeps its clips" {
  tab = open_tea()
  paste_table(tab, "shop,sales\nA,1\nA,2\nB,4")
  tab.click("Swap Group by shop with Average sales")
  mine = tab.texts(css(".clip .face"))
  paste_table(tab, "shop,sales,note\nA,1,late\nA,2,\nB,4,")
  expect tab.texts(css(".clip .face")) == mine
}

const updates = "id,updated,pay\nA,2026-01-05,50\nA,2026-11-20,90"

type Visit = example | other_story | alike_story

test "pasting while an example or a story is open keeps one's own clips, unless the open ones fit" {
  latest = highest("id", "updated")
  tab = open_table(updates, [latest, :average("pay")])
  tab.click("Merge duplicates by id, keeping the highest updated")
  tab.type("Length", "8000")

  visit = each(Visit.example, Visit.other_story, Visit.alike_story)
  match visit {
    :example => choose_from_examples(tab, "Tea tasting")
    :other_story => open_story(tab, story_file(shop, [:average("sales")], [:keep, :keep]))
    :alike_story => open_story(tab, story_file(updates, [:average("pay")], [:keep, :keep, :keep]))
  }

  tab.reload()
  paste_table(tab, updates)
  if visit == :alike_story {
    expect clips(tab) == ["Average"] and final_bars(tab) == ["70"]
  } else {
    expect clips(tab) == ["Merge duplicates", "Average"] and final_bars(tab) == ["90"]
    expect lengths(tab) == ["8.0 s", "5.0 s"]
  }
}

test "a story that's opened in an older tab doesn't cost the table that was pasted in another" {
  older = open_tea()
  if each(false, true) { paste_table(older, "size\n9") }
  newer = open_tab("/")
  paste_table(newer, shop)
  mine = work_in(newer)
  newer.close()
  open_story(older, pay_story())
  older.click(swap_first_two)

  later = open_tab("/")
  expect final_bars(later) == ["55", "70"]
  choose_from_examples(later, "Your table")
  expect work_in(later) == mine
}

test "going on from a story to an example doesn't cost the table that was pasted in another tab" {
  older = open_tab("/")
  open_story(older, merges_story)
  newer = open_tab("/")
  paste_table(newer, shop)
  newer.close()
  choose_from_examples(older, "Tea tasting")

  later = open_tab("/")
  expect later.is_visible("Rows as Moving Dots · Tea tasting")
  expect kept_in_menu(later) == ["Your table", "Shared story"]
  choose_from_examples(later, "Your table")
  expect final_bars(later) == ["2"]
}

test "work in an older tab doesn't cost the story that was opened in another" {
  older = open_tea()
  newer = open_tab("/")
  open_story(newer, pay_story())
  newer.click(swap_first_two)
  newer.close()
  paste_table(older, shop)

  later = open_tab("/")
  expect final_bars(later) == ["2"]
  choose_from_examples(later, "Pay by department")
  expect final_bars(later) == ["55", "70"]
}

test "a story that Undo has taken back isn't in a new tab" {
  tab = open_tea()
  open_story(tab, pay_story())
  tab.click("Undo")
  later = open_tab("/")
  later.click("Examples")
  expect later.texts(role(:menuitem)) == ["Commute survey", "Tea tasting", "Averages of averages"]
}

test "a story that there's no room to save doesn't stop someone's own work from being saved" {
  set_time_limit(120s)
  tab = open_tea()

  // This takes the test to Chromium, whose storage has a real limit.
  _ = tab.bounding_box(css(".stage"))
  paste_table(tab, shop)

  // Each of these characters takes six to save.
  open_story(tab, story_file("a\n{"1\n".repeat(30)}x{"\u{1}".repeat(1_000_000)}x", [], [:keep]))
  expect becomes_true(10s, () => counts(tab)[3] == 31)
  warning = "This browser has no room to save the received story, so a reload will lose it."
  expect tab.is_visible(warning)
  tab.click("Undo")
  expect not tab.is_visible(warning)
  tab.click("Redo")

  choose_from_examples(tab, "Your table")
  tab.click("Swap Merge duplicates of whole rows with Average sales")
  mine = work_in(tab)
  expect work_in(open_tab("/")) == mine
  tab.reload()
  expect work_in(tab) == mine and not tab.is_visible(warning)
}

test "saved work with a table and a story set aside opens, and has both as they were left" {
  tab = open_saved(
    `{"source":{"sample":"tea"},"mark":"guess","timeline":{"clips":[]},"set_aside":{"text":"g;v\na;1.250\nb;2.250","mark":"point","timeline":{"clips":[{"id":0,"step":{"average":"v"},"length":8000}]}},"story_aside":{"parcel":`
      + merges_parcel
      + `,"timeline":{"clips":[{"id":2,"step":{"average":"v"},"length":5000}]}}}`
  )
  expect tab.texts(css("h1")) == ["How 12 rows became 12 dots"]
  choose_from_examples(tab, "Your table")
  expect lengths(tab) == ["8.0 s"] and final_bars(tab) == ["1.75"]
  choose_from_examples(tab, "Shared story")
  expect final_bars(tab) == ["1.833"] and tab.is_visible("Changed since it was sent")
}
