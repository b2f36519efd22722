import test_tabs { BrowserTab, css, open_tab }
import ./clerk { choose, load, on_desk, open_chooser, sit_down, work }
import ./rules/playing { play }

with test_tabs

const no_such_year = "That link’s year isn’t in the annals, which run from 1000 to 1999."

fn notices(tab: BrowserTab) -> List<Text> { tab.texts(css(".toast > span")) }

// The grade, the gate's limits, and each traveler's name and visa.
fn terms_shown(tab: BrowserTab) -> List<Text> {
  var shown = tab.texts(css(".masthead .grade, .limits b"))
  for who in Year.numbered(1742).cast() {
    clerk.call(tab, who)
    visa = tab.texts(css(".particulars"))[0].cut_text(" · ").1 else panic("it has two parts")
    shown.push("{who.title}: {visa}")
  }

  shown
}

test "a link opens its year with the stamps of the browser that follows it" {
  set_time_limit(120s)
  tab = sit_down()
  choose(tab, :numbered(1742))
  work(tab, [[:sunshine], []])
  tab.click("Copy link")
  expect notices(tab) == ["A link to The Year 1742 has been copied."]
  link = tab.copied() else panic("nothing was copied")
  expect link.starts_with("http") and link.ends_with("/?year=1742")

  friend = open_tab("/?year=1742", browser: "friend")
  expect friend.is_visible("Week 1 of 7") and friend.is_disabled("Start over")
  expect on_desk(friend) == "The Year 1742" and friend.count(css(".index-tab")) == 12
  expect terms_shown(friend) == terms_shown(tab) and terms_shown(tab)[0] == "A bitter year"

  choose(tab, :wet)
  work(tab, [[:sunshine]])
  tab.visit("/?year=1742")
  expect on_desk(tab) == "The Year 1742" and tab.is_visible("Week 3 of 7")
  choose(tab, :wet)
  tab.reload()
  expect on_desk(tab) == "Year 3 of 4" and tab.is_visible("Week 2 of 8")
}

test "a year that a link opened is still on the desk after a reload" {
  tab = open_tab("/?year=1066")
  tab.reload()
  expect on_desk(tab) == "The Year 1066" and notices(tab).is_empty()
}

test "a link to no year gives a notice, and leaves the desk as it was" {
  name = each("2000", "abc", "999", "", "gentle", "1742.0")
  tab = sit_down()
  choose(tab, :wet)
  saved = tab.stored(:local, "career")
  tab.visit("/?year={name}")
  expect notices(tab) == [no_such_year]
  expect on_desk(tab) == "Year 3 of 4" and tab.stored(:local, "career") == saved
}

test "a numbered year's almanac has its link, and the old four have none" {
  tab = sit_down()
  load(tab, play(:gentle, List.filled(6, [])))
  expect not tab.is_visible("Copy link")
  tab.click("Read the almanac")
  expect not tab.is_visible("Copy link")
  load(tab, play(:numbered(1500), List.filled(6, [])))
  tab.click(css(".almanac button", text: "Copy link"))
  expect tab.copied() is some(link) and link.ends_with("/?year=1500")
}

type Unwilling {}

Unwilling is Copier {
  fn put(self, text: Str) -> Copier.put { :refused }
}

test "a link that the browser won't copy is shown" with Copier = Unwilling {} {
  tab = open_tab("/?year=1742")
  tab.click("Copy link")
  expect tab.texts(css(".address"))[0].ends_with("/?year=1742") and notices(tab).is_empty()
  tab.click("Close")
  expect tab.count(css(".address")) == 0
}
