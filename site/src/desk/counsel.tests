import test_tabs { css }
import ../clerk { sit_down, work }

with test_tabs

test "the dancers say who should cross" {
  tab = sit_down()
  work(tab, [[:sunshine], [:mud], [:frost, :snow], [:blossom, :seedlings]])
  tab.click("Ask the dancers")
  expect tab.has_text(css(".counsel"), "Out with Long Evenings! In with Bees!")
}

test "the dancers offer a way back from a mistake" {
  tab = sit_down()
  work(tab, [[:sunshine], [:blossom], []])
  tab.click("Ask the dancers")
  tab.click("Go back to week 2")
  expect tab.is_visible("Week 2 of 6") and tab.count(css(".counsel")) == 0
}
