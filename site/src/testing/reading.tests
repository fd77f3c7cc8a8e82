// Reads things back from the page, for the page tests. Nothing here changes what the page shows.
import test_tabs { BoundingBox, BrowserTab, css }

pub fn title(tab: BrowserTab) -> Text {
  tab.texts(css(".masthead hgroup p"))[0].replace("Rows as Moving Dots · ", "")
}

pub fn caption(tab: BrowserTab) -> Text { tab.texts(css(".caption h2, .caption p")).join(": ") }

// Visible, merged, removed, and all.
pub fn counts(tab: BrowserTab) -> List<Int> { tab.texts(css(".counts dd")).map(number) }

pub fn number(text: Text) -> Int {
  text.replace(",", "").to_int() else panic("{text} isn't a number")
}

pub fn bars(tab: BrowserTab) -> List<Text> { tab.texts(css(".bar .figure")) }

pub fn labels(tab: BrowserTab) -> List<Text> { tab.texts(css(".lane .name")) }

// How many dots are painted on the paths that have a class.
pub fn painted(tab: BrowserTab, class: Str) -> Int {
  var dots = 0
  for place in 1..=tab.count(css(".dots path")) {
    path = css(".dots path:nth-of-type({place})")
    if (tab.attribute(path, "class") else "").words().list().has(class) {
      dots += (tab.attribute(path, "d") else "").split('M').list().size - 1
    }
  }

  dots
}

pub fn on_stage(tab: BrowserTab) -> Int { painted(tab, "solid") + painted(tab, "waiting") }

pub fn clips(tab: BrowserTab) -> List<Text> { tab.texts(css(".clip strong")) }

pub fn lengths(tab: BrowserTab) -> List<Text> { tab.texts(css(".clip small")) }

pub fn figures(tab: BrowserTab) -> List<Text> {
  tab.texts(css(".figures tbody td")).filter(it => not it.is_empty())
}

pub fn list_headings(tab: BrowserTab) -> List<Text> { tab.texts(css(".rows thead tr > *")) }

// The cells of each line in the list of rows.
pub fn list_lines(tab: BrowserTab) -> List<List<Text>> {
  tab.texts(css(".rows tbody tr > *")).chunks(list_headings(tab).size).map(line => line.list())
}

pub fn listed_under(tab: BrowserTab, heading: Str) -> List<Text> {
  place = list_headings(tab).find(heading) else panic("the list of rows has no {heading}")
  list_lines(tab).map(line => line[place])
}

pub fn listed_rows(tab: BrowserTab) -> List<Text> { listed_under(tab, "Row") }

pub fn outcomes(tab: BrowserTab) -> List<Text> { listed_under(tab, "In the end") }

// No two of the elements overlap.
pub fn are_apart(boxes: [BoundingBox]) -> Bool {
  for index, one in boxes {
    for other in boxes[..index] {
      across = min(one.x + one.width, other.x + other.width) - max(one.x, other.x)
      down = min(one.y + one.height, other.y + other.height) - max(one.y, other.y)
      if across > 0.5 and down > 0.5 { return false }
    }
  }

  true
}
