// What a person has made is still there after a reload.
import test_tabs { css, open_tab, role }
import ./reading { counts, open_tea, paste_table }

with test_tabs

test "a reload brings back this tab's table, though another tab was changed since" {
  first = open_tea()
  paste_table(first, "shop,sales\nA,1\nB,2")
  second = open_tab("/")
  second.click("Examples")
  second.click(role(:menuitem, "Tea tasting"))
  first.reload()
  expect counts(first)[3] == 2 and counts(second)[3] == 12
}

test "a value that has just been typed outlasts a reload" {
  tab = open_tab("/")
  tab.click("Remove rows where minutes is above 120")
  tab.type("Value", "60")
  tab.reload()
  expect tab.texts(css(".clip span"))[3] == "where minutes is above 60"
}
