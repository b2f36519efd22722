import test_tabs { css }
import ./clerk { save_of, sit_down, work }
import ./rules/playing { perfect_plan, play }

with test_tabs

test "a tab that has been asleep doesn't wind back the year that another has played" {
  tab = sit_down()
  work(tab, [[:sunshine]])
  elsewhere = save_of(play(:wet, perfect_plan(:wet)[..6]))
  tab.store(:local, "career", elsewhere, is_heard: false)
  tab.click("Back a week")
  expect tab.texts(css(".gate-bar h2")) == ["Week 7 of 8"]
  expect tab.stored(:local, "career") == elsewhere
}
