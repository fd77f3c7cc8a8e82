// Reads things back from the page, for the page tests.
import json
import test_tabs { BoundingBox, BrowserTab, css, open_blank_tab, open_tab, role }
import ./rules/project { Project, Work }
import ./rules/step { Step }
import ./rules/timeline { Timeline }

pub fn caption(tab: BrowserTab) -> Text { tab.texts(css(".caption h2, .caption p")).join(": ") }

// Visible, merged, removed, and all.
pub fn counts(tab: BrowserTab) -> List<Int> { tab.texts(css(".counts dd")).map(number) }

pub fn number(text: Text) -> Int {
  text.replace(",", "").to_int() else panic("{text} isn't a number")
}

pub fn bars(tab: BrowserTab) -> List<Text> { tab.texts(css(".bar .figure")) }

// How many dots are painted on the paths that have a class.
pub fn painted(tab: BrowserTab, class: Str) -> Int {
  var dots = 0
  for place in 1..=tab.count(css(".dots path")) {
    path = css(".dots path:nth-of-type({place})")
    if (tab.attribute(path, "class") else "").words().list().has(class) {
      dots += (tab.attribute(path, "d") else "").split('M').list().size - 1
    }
  }

  dots
}

pub fn on_stage(tab: BrowserTab) -> Int { painted(tab, "solid") + painted(tab, "waiting") }

pub fn clips(tab: BrowserTab) -> List<Text> { tab.texts(css(".clip strong")) }

pub fn lengths(tab: BrowserTab) -> List<Text> { tab.texts(css(".clip small")) }

pub fn go_to_end(tab: BrowserTab) { tab.type("Time", tab.attribute("Time", "max") else "0") }

pub fn figures(tab: BrowserTab) -> List<Text> {
  tab.texts(css(".figures tbody td")).filter(it => not it.is_empty())
}

// Opens the page on the example that's small enough to work out by hand.
pub fn open_tea() -> BrowserTab {
  tab = open_tab("/")
  tab.click("Examples")
  tab.click(role(:menuitem, "Tea tasting"))
  tab
}

// Opens the page on the text of a saved project.
pub fn open_saved(text: Str) -> BrowserTab {
  tab = open_blank_tab()
  tab.store(:local, "project", text)
  tab.visit("/")
  tab
}

pub fn open_table(text: Str, steps: [Step]) -> BrowserTab {
  open_saved(json.encode(Project(Work { source: :pasted(text), timeline: Timeline(steps) })))
}

pub fn paste_table(tab: BrowserTab, text: Str) {
  tab.click(role(:button, "Paste a table"))
  tab.paste("Table", text)
  tab.click("Use this table")
}

pub fn choose_from_examples(tab: BrowserTab, title: Str) {
  tab.click("Examples")
  tab.click(role(:menuitem, title))
}

pub fn final_bars(tab: BrowserTab) -> List<Text> {
  go_to_end(tab)
  bars(tab)
}

pub fn open_story(tab: BrowserTab, file: [u8]) {
  tab.add_file("story.json", "application/json", file)
  tab.type(css(".masthead input[type=file]"), "story.json")
}

// No two of the elements overlap.
pub fn are_apart(boxes: [BoundingBox]) -> Bool {
  for index, one in boxes {
    for other in boxes[..index] {
      across = min(one.x + one.width, other.x + other.width) - max(one.x, other.x)
      down = min(one.y + one.height, other.y + other.height) - max(one.y, other.y)
      if across > 0.5 and down > 0.5 { return false }
    }
  }

  true
}
