import test_tabs { css, wait }
import ../clerk { choose, sit_down, stamp, weeks_drawn, work }

with test_tabs

test "crossings are counted both ways, and can be taken back" {
  tab = sit_down()
  stamp(tab, :mud, "Admit")
  tab.click("Admit")
  stamp(tab, :bees, "Expel")
  expect tab.texts(css(".allowance")) == ["1 of 2 crossings"]
  stamp(tab, :frost, "Expel")
  expect tab.texts(css(".crosser")) == ["out", "in"] and tab.count(css(".free-slot")) == 0
  tab.click("Take back the stamp on Mud")
  expect tab.texts(css(".crosser")) == ["out"] and tab.count(css(".free-slot")) == 1
}

test "a double click spends one week" {
  tab = sit_down()
  tab.double_click("Let the week pass")
  wait(2s)
  expect tab.is_visible("Week 2 of 6")
}

test "the clerk is warned of visas that are about to run out" {
  tab = sit_down()
  work(tab, [[:sunshine], []])
  expect tab.count(css(".last-call")) == 0
  work(tab, [[]])
  expect tab.texts(css(".last-call")) == ["Last week to admit Mud and Blossom!"]
  stamp(tab, :mud, "Admit")
  stamp(tab, :blossom, "Delay")
  expect tab.texts(css(".last-call")) == ["Last week to admit Blossom!"]
}

test "the last call for the Lambs comes before the gate freezes, though their visa runs on" {
  tab = sit_down()
  choose(tab, :frozen)
  work(tab, [[]])
  expect tab.texts(css(".last-call")) == ["Last week to admit Lambs!"]
  expect weeks_drawn(tab, ".stay-lambs .visa") == [2]
  work(tab, [[]])
  expect tab.is_visible("The gate is frozen shut") and tab.count(css(".last-call")) == 0
}

test "going back a week finds its stamps still wet" {
  tab = sit_down()
  expect tab.is_disabled("Back a week")
  work(tab, [[:sunshine], [:frost, :mud]])
  tab.click("Back a week")
  expect tab.is_visible("Week 2 of 6") and tab.texts(css(".crosser")) == ["out", "in"]
}

test "a half-stamped week survives a reload" {
  tab = sit_down()
  work(tab, [[:sunshine]])
  stamp(tab, :frost, "Expel")
  tab.reload()
  expect tab.is_visible("Week 2 of 6") and tab.texts(css(".crosser")) == ["out"]
}

test "the lever does nothing until everyone has walked through" {
  tab = sit_down()
  tab.press("g")
  wait(600ms)
  tab.press("g")
  expect tab.is_visible("Week 2 of 6")
  wait(1s)
  tab.press("g")
  expect tab.is_visible("Week 3 of 6")
}
