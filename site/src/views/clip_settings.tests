import test_tabs { css, open_tab, role, wait }
import ../reading { bars, caption, clips, counts, figures, lengths, open_tea, paste_table }
import ../rules/samples { Sample }

with test_tabs

test "a clip's columns can be changed" {
  tab = open_tab("/")
  tab.click("Group by travel")
  tab.type("Columns to use", "dist")
  tab.click(role(:option, "district"))
  expect caption(tab) == "Group by travel and district: 1,584 of 1,584 dots sorted into 24 groups."
  expect tab.texts(css("h1")) == ["How 2,000 rows became 24 bars"]
}

test "a half-written condition removes nothing, and says why" {
  tab = open_tab("/")
  tab.click("Remove rows where minutes is above 120")
  expect counts(tab)[2] == 281
  tab.type("Value", "lots")
  expect counts(tab)[2] == 239 and tab.is_visible("Nothing is removed until you give a number.")
  tab.type("Value", "-1")
  expect tab.texts(css("h1")) == ["How 2,000 rows became 0 dots"]

  // Both were one burst of typing.
  tab.click("Undo")
  wait(2s)
  expect tab.value("Value") == "120" and tab.is_disabled("Undo")
}

test "a new clip goes after the current one, until there are ten" {
  tab = open_tab("/")
  tab.click("Group by travel")
  for _ in 0..5 {
    tab.click("Add a clip")
    tab.click(role(:menuitem, "Merge duplicates"))
  }

  expect clips(tab)[2..4] == ["Group", "Merge duplicates"] and clips(tab).size == 10
  expect tab.is_disabled("Add a clip")
}

test "every clip can be deleted, and one added again" {
  tab = open_tab("/")
  tab.click("Average minutes")
  for _ in 0..5 { tab.click("Delete this clip") }
  expect tab.is_visible("There are no clips yet. Add one under the stage.")
    and tab.is_disabled("Play")
  expect counts(tab) == [2000, 0, 0, 2000]
  tab.click("Add a clip")
  tab.click(role(:menuitem, "Remove blanks"))
  expect counts(tab) == [1761, 0, 239, 2000]
}

test "the length slider leaves the figures alone" {
  tab = open_tab("/")
  before = figures(tab)
  expect before.size == 18
  tab.click(role(:tab, "Clip"))
  tab.type("Length", "12000")
  expect lengths(tab)[0] == "12.0 s" and tab.is_visible("0.0 s of 32.0 s")
  tab.click(role(:tab, "Result"))
  expect figures(tab) == before
}

test "using a field stops the film from playing on to another clip" {
  tab = open_tab("/")
  tab.click(role(:tab, "Clip"))
  tab.click("Play")
  tab.focus("Columns to use")
  expect tab.is_visible("Play")
}

test "a value that could be read in two ways says which it is" {
  tab = open_tea()
  paste_table(tab, "g;v\na;1,250\nb;2,5")
  tab.click("Add a clip")
  tab.click(role(:menuitem, "Remove rows"))
  tab.type("Value", "1,250")
  expect tab.texts(css(".settings [role=status]"))
    == ["This column has decimal commas, so that's read as 1.25."]
  expect counts(tab) == [1, 0, 1, 2]
  tab.type("Value", "1,2")
  expect tab.count(css(".settings [role=status]")) == 0 and counts(tab) == [0, 0, 2, 2]
}

test "the keyboard can light the rows of a bar that isn't there at the end" {
  tab = open_tea()
  tab.click("Examples")
  tab.click(role(:menuitem, "Averages of averages"))
  tab.press_in(css(".clips li:nth-child(2) .face"), "enter")
  tab.press_in("Light the rows in Average mark for East · 2", "enter")
  expect tab.texts(css(".lit-note span")) == ["Lit: 24 rows in Average mark for East · 2"]
}

test "every bar that a clip leaves on the stage has its figure listed, with a button to light it" {
  tab = open_tea()
  tab.click("Examples")
  tab.click(role(:menuitem, each(Sample.tea, Sample.schools).title))
  swap = each(1, 2, 3)
  tab.click(css(".swap:nth-of-type({swap})"))
  for place in 1..=4 {
    tab.press_in(css(".clips li:nth-child({place}) .face"), "enter")
    expect tab.texts(css(".figures tbody tr > :nth-child(3)")) == bars(tab)
    expect tab.count(css(".figures tbody button")) == tab.count(css(".bar"))
  }
}
