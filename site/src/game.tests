import json
import test_tabs { css }
import ./clerk { sit_down, work }
import ./rules/playing { perfect_plan, play }

with test_tabs

test "a tab that has been asleep doesn't wind back the year that another has played" {
  tab = sit_down()
  work(tab, [[:sunshine]])
  elsewhere = json.encode(Career { season: play(:wet, perfect_plan(:wet)[..6]) })
  tab.store(:local, "career", elsewhere, is_heard: false)
  tab.click("Back a week")
  expect tab.texts(css(".gate-bar h2")) == ["Week 7 of 8"]
  expect tab.stored(:local, "career") == elsewhere
}
