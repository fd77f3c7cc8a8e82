import test_tabs { css }
import ../rules/samples { Sample }
import ../testing/driving { open_example }
import ../testing/reading { bars }

with test_tabs

test "the keyboard can light the rows of a bar that isn't there at the end" {
  tab = open_example("Averages of averages")
  tab.press_in(css(".clips li:nth-child(2) .face"), "enter")
  tab.press_in("Light the rows in Average mark for East · 2", "enter")
  expect tab.texts(css(".lit-note span")) == ["Lit: 24 rows in Average mark for East · 2"]
}

test "every bar that a clip leaves on the stage has its figure listed, with a button to light it" {
  tab = open_example(each(Sample.tea, Sample.schools).title)
  swap = each(1, 2, 3)
  tab.click(css(".swap:nth-of-type({swap})"))
  for place in 1..=4 {
    tab.press_in(css(".clips li:nth-child({place}) .face"), "enter")
    expect tab.texts(css(".figures tbody tr > :nth-child(3)")) == bars(tab)
    expect tab.count(css(".figures tbody button")) == tab.count(css(".bar"))
  }
}
