import test_tabs { css, open_tab, role }

with test_tabs

test "a row number that the table doesn't have is refused" {
  tab = open_tab("/")
  tab.click(role(:tab, "Follow a row"))
  tab.type("Row number", each("0", "2001", "x", ""))
  tab.click("Follow")
  expect tab.is_visible("The rows go from 1 to 2,000.") and tab.count(css(".trace")) == 0
  tab.type("Row number", "2,000")
  tab.click("Follow")
  expect tab.texts(css(".trace .title")) == ["Row 2,000"]
  tab.click("Let go")
  expect tab.count(css(".trace")) == 0
}
