import test_tabs { css }
import ../clerk { choose, sit_down, work }

with test_tabs

test "the dancers say who should cross" {
  tab = sit_down()
  work(tab, [[:sunshine], [:mud], [:frost, :snow], [:blossom, :seedlings]])
  tab.click("Ask the dancers")
  expect tab.has_text(css(".counsel"), "Out with Long Evenings! In with Bees!")
}

test "the dancers offer a way back from a mistake" {
  tab = sit_down()
  work(tab, [[:sunshine], [:blossom], []])
  tab.click("Ask the dancers")
  tab.click("Go back to week 2")
  expect tab.is_visible("Week 2 of 6") and tab.count(css(".counsel")) == 0
}

test "in a later year, the dancers name the week that went wrong and then put it right" {
  tab = sit_down()
  choose(tab, :frozen)

  // The Lambs had to leave in week 4, before their third week with the Seedlings.
  work(tab, [[:seedlings], [:wolf, :lambs, :sunshine], [], [:mud], []])
  tab.click("Ask the dancers")
  expect tab.texts(css(".counsel p"))
    == ["“You can’t save them all from here. It went wrong in week 4. Hah.”"]
  tab.click("Go back to week 4")
  tab.click("Ask the dancers")
  expect tab.has_text(css(".counsel"), "Out with Lambs! In with Mud!")
}

test "back in the week that went wrong, the dancers say to change the stamp that did it" {
  tab = sit_down()
  work(tab, [[:sunshine], [:blossom]])
  tab.click("Ask the dancers")
  tab.click("Go back to week 2")
  tab.click("Ask the dancers")
  expect tab.texts(css(".counsel p")) == [
    "“Delay Blossom after all! Stamp nothing else this week, and leave the stamping to us! "
      + "You can still save every harvest. Hoo!”",
  ]
}
