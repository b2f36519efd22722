import test_tabs { css }
import ./clerk { choose, save_of, sit_down, work }
import ./rules/playing { perfect_plan, play }
import ./rules/years { Year }

with test_tabs

test "a week can be worked from the keyboard" {
  tab = sit_down()
  for key in ["a", "n", "d", "n", "a", "e", "g"] { tab.press(key) }
  expect tab.is_visible("Week 2 of 6")
  expect tab.texts(css(".index-tab small"))[3..6] == ["town", "queue", "gone"]
}

test "the keys stamp nothing while the regulations are open" {
  tab = sit_down()
  tab.click("How to play")
  expect tab.is_visible("Regulations of the gate")
  tab.press("a")
  tab.press("escape")
  expect tab.is_visible("0 of 2 crossings")
}

test "the fullest desk and its almanac fit a phone" {
  set_time_limit(120s)
  year = each(Year.wet, Year.numbered(1742))
  tab = sit_down()
  tab.resize(360, 740)
  choose(tab, year)
  work(tab, perfect_plan(year))
  expect not tab.overflows_horizontally(css("html"))
  tab.click("Read the almanac")
  expect not tab.overflows_horizontally(css("html"))
}

test "going on to a year that's already finished opens its almanac at the title" {
  tab = sit_down()
  choose(tab, :early)
  work(tab, List.filled(7, []))
  choose(tab, :gentle)
  work(tab, List.filled(6, []))
  tab.click("Read the almanac")
  tab.click("On to The Year of Early Shoots")
  expect tab.texts(css(".title-page h2")) == ["The Year of Early Shoots"]
  expect tab.bounding_box(css(".title-page")).y >= 0.0 and tab.is_focused(css(".title-page"))
}

test "every button that turns the page shows the new one from its top" {
  set_time_limit(120s)
  tab = sit_down()
  tab.resize(360, 740)
  (gentle, early) = (play(:gentle, List.filled(6, [])), play(:early, List.filled(7, [])))
  tab.store(:local, "career", save_of(gentle, shelf: [early]))
  for button in [
    "Read the almanac", "Back to the desk", "Read the almanac", "Redo from week 6",
    "Let the week pass", "Read the almanac", "On to The Year of Early Shoots", "On to The Wet Year",
  ] {
    tab.focus(css(".post, .almanac > footer button"))
    expect tab.bounding_box(css(".masthead")).y < 0.0
    tab.click(button)
    test_tabs.wait(2s)
    if button != "Let the week pass" { expect tab.bounding_box(css(".masthead")).y == 0.0 }
  }
}

test "no muddle of clicks breaks the page" {
  set_time_limit(120s)
  tab = sit_down()
  tab.run_random_steps(150)
  expect tab.count(css("h1")) == 1
}
