import test_tabs { css }
import ./clerk { choose, sit_down, work }
import ./rules/playing { perfect_plan }

with test_tabs

test "each year keeps its own stamps" {
  tab = sit_down()
  work(tab, [[:sunshine], [], [], [], [], []])
  choose(tab, :frozen)
  work(tab, [[], []])
  expect tab.is_visible("The gate is frozen shut")
  choose(tab, :gentle)
  expect tab.is_visible("The season is over")
  tab.reload()
  tab.click("Year 1 of 4")
  expect tab.texts(css(".year i")) == ["2 of 7 harvests", "Not begun", "Not begun", "In week 3"]
}

test "a traveler with no part in the chosen year leaves the desk" {
  tab = sit_down()
  choose(tab, :wet)
  clerk.call(tab, :wolf)
  choose(tab, :gentle)
  expect tab.texts(css(".passport h2")) == ["Sunshine"]
}

test "all four years can be won, one after another" {
  set_time_limit(120s)
  tab = sit_down()
  for i, year in years.old_four {
    work(tab, perfect_plan(year))
    tab.click("Read the almanac")
    total = [7, 9, 11, 11][i]
    expect tab.texts(css(".score")) == ["{total} of {total} harvests gathered"]
    if year.next() is some(next) { tab.click("On to {next.title()}") }
  }
}
