import test_tabs { css }
import ./clerk { choose, load, save_of, sit_down, work }
import ./rules/playing { perfect_plan, play }

with test_tabs

test "a tab that has been asleep doesn't wind back the year that another has played" {
  tab = sit_down()
  work(tab, [[:sunshine]])
  elsewhere = save_of(play(:wet, perfect_plan(:wet)[..6]))
  tab.store(:local, "career", elsewhere, is_heard: false)
  tab.click("Back a week")
  expect tab.texts(css(".gate-bar h2")) == ["Week 7 of 8"]
  expect tab.stored(:local, "career") == elsewhere

  // It has caught up, so its next press counts.
  tab.click("Back a week")
  expect tab.texts(css(".gate-bar h2")) == ["Week 6 of 8"]
}

test "a season can be played while nothing can be saved" {
  tab = sit_down()
  tab.set_storage_full(true)
  work(tab, [[:sunshine], [:mud]])
  expect tab.is_visible("Week 3 of 6") and tab.has_text(css("body"), "couldn't be saved")
  expect tab.texts(css(".in-town .name")) == ["Frost", "Snow", "Long Evenings", "Sunshine", "Mud"]
}

test "redoing a finished year from week 1 asks before its stamps are torn up" {
  tab = sit_down()
  won = play(:gentle, perfect_plan(:gentle))
  load(tab, won)
  tab.click("Read the almanac")
  tab.click("Redo from week 1")
  expect tab.stored(:local, "career") == save_of(won)
  tab.click("Keep them")
  expect tab.is_visible("7 of 7 harvests gathered")
  tab.click("Redo from week 1")
  tab.click("Tear them up")
  expect tab.is_visible("Week 1 of 6") and tab.texts(css(".crosser")) == ["in"]
}

test "going back a week asks if this week has stamps, and so do the dancers" {
  tab = sit_down()
  work(tab, [[:frost]])
  clerk.stamp(tab, :mud, "Admit")
  tab.click("Back a week")
  expect tab.is_visible("Tear up the stamps after week 1?")
  tab.click("Keep them")
  expect tab.is_visible("Week 2 of 6") and tab.texts(css(".crosser")) == ["in"]
  tab.click("Ask the dancers")
  tab.click("Go back to week 1")
  tab.click("Tear them up")
  expect tab.is_visible("Week 1 of 6") and tab.texts(css(".crosser")) == ["out"]
}

test "a yes tears up nothing if another tab has changed the season since the question" {
  tab = sit_down()
  work(tab, [[:sunshine]])
  clerk.stamp(tab, :mud, "Admit")
  other = sit_down()
  tab.click("Back a week")
  choose(other, :wet)
  work(other, [[:sunshine], [:mud]])
  tab.click("Tear them up")
  tab.click("Year 3 of 4")
  expect tab.texts(css(".year i")) == ["In week 2", "Not begun", "In week 3", "Not begun"]
}
