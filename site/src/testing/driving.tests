// Opens the page and works its controls, for the page tests. That includes reading whatever takes a
// step or two to bring into view.
import json
import test_tabs { BrowserTab, css, open_blank_tab, open_tab, role }
import ../rules/project { Project, Work }
import ../rules/step { Step }
import ../rules/timeline { Timeline }
import ./reading { bars }
import ./stories { shop_table }

pub fn open_example(title: Str) -> BrowserTab {
  tab = open_tab("/")
  choose_from_examples(tab, title)
  tab
}

// This example is small enough to work out by hand.
pub fn open_tea() -> BrowserTab { open_example("Tea tasting") }

// Opens the page on the text of a saved project.
pub fn open_saved(text: Str) -> BrowserTab {
  tab = open_blank_tab()
  tab.store(:local, "project", text)
  tab.visit("/")
  tab
}

pub fn open_table(text: Str, steps: [Step]) -> BrowserTab {
  open_saved(json.encode(Project(Work { source: :pasted(text), timeline: Timeline(steps) })))
}

pub fn open_shop() -> BrowserTab { open_table(shop_table, [:average("sales")]) }

// Opens a table, and then sets its merge to keep the highest in a column.
pub fn open_at_highest(table: Str, steps: [Step], column: Str) -> BrowserTab {
  tab = open_table(table, steps)
  keep_highest(tab, column)
  tab
}

pub fn choose_from_examples(tab: BrowserTab, title: Str) {
  tab.click("Examples")
  tab.click(role(:menuitem, title))
}

pub fn open_story(tab: BrowserTab, file: [u8]) {
  tab.add_file("story.json", "application/json", file)
  tab.type(css(".masthead input[type=file]"), "story.json")
}

// What the menu has, apart from the three examples.
pub fn kept_in_menu(tab: BrowserTab) -> List<Text> {
  tab.click("Examples")
  items = tab.texts(role(:menuitem))[3..].list()
  tab.press("escape")
  items
}

pub fn start_pasting(tab: BrowserTab) { tab.click(role(:button, "Paste a table")) }

pub fn paste_table(tab: BrowserTab, text: Str) {
  start_pasting(tab)
  tab.paste("Table", text)
  tab.click("Use this table")
}

pub fn edit_current(tab: BrowserTab) {
  start_pasting(tab)
  tab.click("Edit the current table")
}

pub fn choose_mark(tab: BrowserTab, mark: Str) {
  edit_current(tab)
  tab.type("Decimal mark", mark)
  tab.click("Use this table")
}

pub fn mark_shown(tab: BrowserTab) -> Text {
  edit_current(tab)
  mark = tab.value("Decimal mark")
  tab.click("Cancel")
  mark
}

pub fn add_clip(tab: BrowserTab, verb: Str) {
  tab.click("Add a clip")
  tab.click(role(:menuitem, verb))
}

// Adds a column to those of the clip whose settings are open.
pub fn add_column(tab: BrowserTab, name: Str) {
  tab.type("Columns to use", name)
  tab.click(role(:option, name))
}

pub fn open_merge(tab: BrowserTab) { tab.press_in(css(".kind-duplicates .face"), "enter") }

pub fn keep_highest(tab: BrowserTab, column: Str) {
  open_merge(tab)
  tab.type("Copy to keep", "Highest")
  tab.type("Column", column)
}

pub fn go_to_end(tab: BrowserTab) { tab.type("Time", tab.attribute("Time", "max") else "0") }

pub fn final_bars(tab: BrowserTab) -> List<Text> {
  go_to_end(tab)
  bars(tab)
}
