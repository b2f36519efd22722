import test_tabs { BrowserTab, css }
import ./clerk { choose, on_desk, open_chooser, sit_down, work }
import ./rules/playing { perfect_plan }

with test_tabs

// The open chooser's numbered years, each with its progress.
fn listed(tab: BrowserTab) -> List<(Text, Text)> {
  (titles, progress) = (tab.texts(css(".begun b")), tab.texts(css(".begun i")))
  List.filled_by(titles.size, i => (titles[i], progress[i]))
}

test "the chooser grades the four years, and with no save lists no other" {
  tab = sit_down()
  tab.click("Year 1 of 4")
  expect tab.texts(css(".year .grade")) == [
    "Mild, with 156 ways to win",
    "Brisk, with 68 ways to win",
    "Bitter, with 14 ways to win",
    "Bitter, with 7 ways to win",
  ]
  expect listed(tab).is_empty()
}

test "anything but a number in the annals is refused, and changes nothing" {
  typed = each("999", "2000", "17.5", "spring", "", "wet", "17 42", "99999999999999999999")
  tab = sit_down()
  work(tab, [[:sunshine]])
  saved = tab.stored(:local, "career")
  open_chooser(tab)
  tab.type("Year’s number", typed)
  tab.click("Open that year")
  expect tab.texts(css(".refusal")) == ["Type a whole number from 1000 to 1999."]
  expect on_desk(tab) == "Year 1 of 4" and tab.stored(:local, "career") == saved
}

test "a typed number opens its year, whatever spaces are around it" {
  (typed, title) = each(
    (" 1742 ", "The Year 1742"),
    ("1000", "The Year 1000"),
    ("\u{a0}1999\u{3000}", "The Year 1999"),
  )
  tab = sit_down()
  open_chooser(tab)
  tab.type("Year’s number", typed)
  tab.press_in("Year’s number", "enter")
  expect on_desk(tab) == title and not tab.is_visible("Choose a year")
}

test "the desk's keys do nothing while a number is typed" {
  tab = sit_down()
  open_chooser(tab)
  for key in ["a", "g"] { tab.press_in("Year’s number", key) }
  expect tab.stored(:local, "career") is none
}

test "the numbered years that have been begun are listed in order, and each keeps its stamps" {
  tab = sit_down()
  work(tab, perfect_plan(:gentle))
  choose(tab, :numbered(1742))
  work(tab, [[], []])
  choose(tab, :numbered(1066))
  work(tab, [[]])
  choose(tab, :numbered(1500))
  tab.reload()
  expect on_desk(tab) == "The Year 1500"
  open_chooser(tab)
  expect listed(tab) == [("The Year 1066", "In week 2"), ("The Year 1742", "In week 3")]
  expect tab.texts(css(".begun .grade"))
    == ["Bitter, with 12 ways to win", "Bitter, with 8 ways to win"]
  expect tab.texts(css("[data-year=gentle] i")) == ["7 of 7 harvests"]
  tab.click(css("[data-year='1742']"))
  tab.click("Start over")
  expect tab.is_visible("Tear up the stamps of The Year 1742?")
  tab.click("Tear them up")
  open_chooser(tab)
  expect listed(tab) == [("The Year 1066", "In week 2")]
}

test "one stamp begins the year on the desk" {
  tab = sit_down()
  choose(tab, :numbered(1000))
  tab.click("Delay")
  open_chooser(tab)
  expect listed(tab) == [("The Year 1000", "In week 1")]
}
