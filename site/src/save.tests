import json
import test_tabs { BrowserTab, css }
import ./clerk { choose, save_of, sit_down, stamp, work }
import ./rules/playing { perfect_plan, play }

with test_tabs

fn open_with(text: Str) -> BrowserTab {
  tab = sit_down()
  tab.store(:local, "career", text)
  tab.reload()
  tab
}

fn notices(tab: BrowserTab) -> List<Text> { tab.texts(css(".toast > span")) }

fn refusal_notice(news: Str) -> Text {
  "Your save had stamps that the rules refuse. {news} The rest is as you left it."
}

const unreadable_notice = "Your save couldn’t be read, so a new game has begun."

// The Gentle Year is won and put aside. In the Wet Year's week 2, the Bees have no visa yet.
fn save_with_early_bees() -> Text {
  `{"season":{"year":"wet","past":[[["sunshine","admit"]],[["mud","admit"],["bees","admit"]],`
    + `[["snow","expel"]]],"current":[]},"shelf":[`
    + json.encode(play(:gentle, perfect_plan(:gentle)))
    + `]}`
}

test "a refused stamp costs only its own week and those after it" {
  tab = open_with(save_with_early_bees())
  expect tab.is_visible("Week 2 of 8") and tab.count(css(".dot")) == 0
  expect tab.texts(css(".in-town .name"))
    == ["Frost", "Snow", "Long Evenings", "Wolf", "North Wind", "Sunshine"]
  expect tab.texts(css(".in-queue .name")).has("Mud")
  expect notices(tab) == [refusal_notice("The Wet Year reopens at week 2.")]
  tab.click("Year 3 of 4")
  expect tab.texts(css(".year i")) == ["7 of 7 harvests", "Not begun", "In week 2", "Not begun"]
  tab.click("Close")
  stamp(tab, :mud, "Admit")
  tab.reload()
  expect tab.is_visible("Week 2 of 8") and tab.texts(css(".impression, .tag.admit")) == ["Admitted"]
  expect notices(tab).is_empty()
  expect tab.stored(:local, "career.unread") == save_with_early_bees()
}

test "the notice names the years that were cut short, though they aren't on the desk" {
  tab = open_with(
    `{"season":{"year":"wet","past":[[["sunshine","admit"]],[]],"current":[["mud","admit"]]},"shelf":[`
      + `{"year":"gentle","past":[[["sunshine","admit"],["mud","admit"],["blossom","admit"]]],"current":[]},`
      + `{"year":"frozen","past":[[["seedlings","admit"]],[]],"current":[["lambs","admit"]]}]}`
  )
  expect tab.is_visible("Week 3 of 8") and tab.texts(css(".crosser")) == ["in"]
  expect notices(tab) == [
    refusal_notice("The Gentle Year reopens at week 1. The Year the Gate Froze reopens at week 3."),
  ]
  choose(tab, :frozen)
  expect tab.is_visible("Week 3 of 8") and tab.count(css(".dot")) == 0
  expect tab.texts(css(".in-town .name")).has("Seedlings")
  expect tab.texts(css(".in-queue .name")).has("Lambs")
}

test "text that isn't a save begins a new game, and a notice says so" {
  text = each("not a save", "", "null", save_with_early_bees().replace("snow", "sleet"))
  tab = open_with(text)
  expect tab.is_visible("Week 1 of 6") and notices(tab) == [unreadable_notice]
  tab.click("Dismiss")
  tab.click("Admit")
  expect notices(tab).is_empty() and tab.stored(:local, "career.unread") == text
  tab.reload()
  expect notices(tab).is_empty() and tab.texts(css(".crosser")) == ["in"]
}

test "there's no notice for a sound save, or for none at all" {
  tab = sit_down()
  expect notices(tab).is_empty()
  work(tab, [[:sunshine]])
  tab.reload()
  expect tab.is_visible("Week 2 of 6") and notices(tab).is_empty()
}
