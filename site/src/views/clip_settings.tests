import test_tabs { css, open_tab, role, wait }
import ../rules/step { Condition, Step }
import ../testing/driving {
  add_clip, choose_from_examples, final_bars, keep_highest, open_at_highest, open_merge, open_table,
  open_tea, paste_table,
}
import ../testing/reading { are_apart, caption, clips, counts, figures, lengths, outcomes }
import ../testing/stories { corrected_steps, corrected_table }

with test_tabs

test "a clip's columns can be changed" {
  tab = open_tab("/")
  tab.click("Group by travel")
  tab.type("Columns to use", "dist")
  tab.click(role(:option, "district"))
  expect caption(tab) == "Group by travel and district: 1,584 of 1,584 dots sorted into 24 groups."
  expect tab.texts(css("h1")) == ["How 2,000 rows became 24 bars"]
}

test "a half-written condition removes nothing, and says why" {
  tab = open_tab("/")
  tab.click("Remove rows where minutes is above 120")
  expect counts(tab)[2] == 281
  tab.type("Value", "lots")
  expect counts(tab)[2] == 239 and tab.is_visible("Nothing is removed until you give a number.")
  tab.type("Value", "-1")
  expect tab.texts(css("h1")) == ["How 2,000 rows became 0 dots"]

  // Both were one burst of typing.
  tab.click("Undo")
  wait(2s)
  expect tab.value("Value") == "120" and tab.is_disabled("Undo")
}

test "a new clip goes after the current one, until there are ten" {
  tab = open_tab("/")
  tab.click("Group by travel")
  for _ in 0..5 { add_clip(tab, "Merge duplicates") }

  expect clips(tab)[2..4] == ["Group", "Merge duplicates"] and clips(tab).size == 10
  expect tab.is_disabled("Add a clip")
}

test "every clip can be deleted, and one added again" {
  tab = open_tab("/")
  tab.click("Average minutes")
  for _ in 0..5 { tab.click("Delete this clip") }
  expect tab.is_visible("There are no clips yet. Add one under the stage.")
    and tab.is_disabled("Play")
  expect counts(tab) == [2000, 0, 0, 2000]
  add_clip(tab, "Remove blanks")
  expect counts(tab) == [1761, 0, 239, 2000]
}

test "the length slider leaves the figures alone" {
  tab = open_tab("/")
  before = figures(tab)
  expect before.size == 18
  tab.click(role(:tab, "Clip"))
  tab.type("Length", "12000")
  expect lengths(tab)[0] == "12.0 s" and tab.is_visible("0.0 s of 32.0 s")
  tab.click(role(:tab, "Result"))
  expect figures(tab) == before
}

test "using a field stops the film from playing on to another clip" {
  tab = open_tab("/")
  tab.click(role(:tab, "Clip"))
  tab.click("Play")
  tab.focus("Columns to use")
  expect tab.is_visible("Play")
}

test "a value that could be read in two ways says which it is" {
  tab = open_tea()
  paste_table(tab, "g;v\na;1,250\nb;2,5")
  add_clip(tab, "Remove rows")
  tab.type("Value", "1,250")
  expect tab.texts(css(".settings [role=status]"))
    == ["This column has decimal commas, so that's read as 1.25."]
  expect counts(tab) == [1, 0, 1, 2]
  tab.type("Value", "1,2")
  expect tab.count(css(".settings [role=status]")) == 0 and counts(tab) == [0, 0, 2, 2]
}

test "Undo can take away a condition's table while its settings are open" {
  tab = open_table("g;v\na;1,5", [
    :remove_matching(Condition { column: "v", comparison: :above, value: "1,250" }),
  ])
  choose_from_examples(tab, "Commute survey")
  tab.click("Remove rows where minutes is above 120")
  tab.click("Undo")
  tab.click("Remove rows where v is above 1,250")
  expect tab.is_visible("This column has decimal commas, so that's read as 1.25.")
  tab.click("Redo")
  expect counts(tab) == [2000, 0, 0, 2000]
}

test "a merge can keep the latest copy, also after a reload" {
  tab = open_table(corrected_table, corrected_steps)
  expect figures(tab) == ["Legal", "1", "40", "Sales", "2", "60"]
  keep_highest(tab, "updated")
  for _ in 0..2 {
    open_merge(tab)
    expect tab.value("Copy to keep") == "highest" and tab.value("Column") == "updated"
    expect tab.has_text(css(".settings"), "Dates must be written like 2026-03-09")
    expect counts(tab) == [3, 2, 0, 5]
    expect caption(tab)
      == "Merge duplicates by id, keeping the highest updated: 2 of 2 duplicates merged into a kept copy, which leaves 3 dots."

    (legal, sales) = ("Average pay for Legal", "Average pay for Sales")
    merged = "Merged into Row 3, in {legal}"
    expect outcomes(tab)
      == [merged, "Counted in {sales}", "Counted in {legal}", merged, "Counted in {legal}"]
    expect final_bars(tab) == ["65", "70"]
    tab.reload()
  }
}

test "a number beats a word or a blank, and each change of the copy to keep is one step of Undo" {
  steps: List<Step> = [:merge_duplicates(["id"], :first), :average("score")]
  tab = open_at_highest("id,score\na,oops\na,10\na,\na,9", steps, "score")
  counted = "Counted in Average score for all rows"
  expect outcomes(tab).find(counted) == 1 and final_bars(tab) == ["10"]
  open_merge(tab)
  tab.type("Copy to keep", "Lowest")
  expect outcomes(tab).find(counted) == 3 and final_bars(tab) == ["9"]
  tab.click("Undo")
  expect final_bars(tab) == ["10"]

  if each(false, true) {
    tab.click("Undo")
    expect tab.is_disabled("Undo")
  } else {
    open_merge(tab)
    tab.type("Copy to keep", "First")
    expect tab.is_visible("Merge duplicates by id") and tab.count(css(".settings select")) == 1
  }

  expect outcomes(tab) == List.filled(4, "Removed by “Average score”")
}

test "copies compete by their column's decimal mark, and the settings fit the window" {
  set_time_limit(120s)
  name = each("v", "Date on which the record was last corrected by the payroll office")
  steps: List<Step> = [:merge_duplicates(["id"], :first), :average(name)]
  tab = open_at_highest("id;{name}\na;9,5\na;10,25", steps, name)
  expect outcomes(tab)[0].starts_with("Merged into Row 2") and final_bars(tab) == ["10.25"]
  open_merge(tab)
  for width in [1440, 390] {
    tab.resize(width, 900)
    for part in ["html", ".side-panel [role=tabpanel]", ".settings", ".pair", ".caption"] {
      expect not tab.overflows_horizontally(css(part))
    }

    expect are_apart(tab.bounding_boxes(css(".settings > *")))
    expect are_apart(tab.bounding_boxes(css(".settings :is(select, input, small), .caption > *")))
  }
}

test "the copy to keep, its column and the columns that match are changed one at a time" {
  tab = open_table(corrected_table, corrected_steps)
  open_merge(tab)
  tab.focus("Copy to keep")
  tab.type("Copy to keep", "Lowest")
  expect tab.is_focused("Copy to keep") and tab.value("Column") == "updated"
  tab.type("Column", "pay")
  tab.type("Copy to keep", "Highest")
  tab.type("Columns to use", "dept")
  tab.click(css("[role=option]", text: "dept"))
  expect tab.texts(css(".clip span"))[0] == "by id and dept, keeping the highest pay"
}
