import json
import test_tabs { BrowserTab, css, open_blank_tab, open_tab, wait }
import ./clerk {
  choose, link_to, load, notices, on_desk, open_chooser, save_of, saved_year, sit_down, stamp,
  storage_of, week_3_link, winning_link, work,
}
import ./rules/playing { half_played, perfect_plan, play }
import ./rules/transcript { write_stamps }
import ./rules/week { Refusal }
import ./rules/years { Year }

with test_tabs

const no_such_year = "That link’s year isn’t in the annals, which run from 1000 to 1999."

// The grade, the gate's limits, and each traveler's name and visa.
fn terms_shown(tab: BrowserTab) -> List<Text> {
  var shown = tab.texts(css(".masthead .grade, .limits b"))
  for who in Year.numbered(1742).cast() {
    clerk.call(tab, who)
    visa = tab.texts(css(".particulars"))[0].cut_text(" · ").1 else panic("it has two parts")
    shown.push("{who.title}: {visa}")
  }

  shown
}

test "a link opens its year with the stamps of the browser that follows it" {
  set_time_limit(120s)
  tab = sit_down()
  choose(tab, :numbered(1742))
  work(tab, [[:sunshine], []])
  tab.click("Copy link")
  expect notices(tab) == ["A link to The Year 1742 has been copied."]
  link = tab.copied() else panic("nothing was copied")
  expect link.starts_with("http") and link.ends_with("/?year=1742")

  friend = open_tab("/?year=1742", browser: "friend")
  expect friend.is_visible("Week 1 of 7") and friend.is_disabled("Start over")
  expect on_desk(friend) == "The Year 1742" and friend.count(css(".index-tab")) == 12
  expect terms_shown(friend) == terms_shown(tab) and terms_shown(tab)[0] == "A bitter year"

  choose(tab, :wet)
  work(tab, [[:sunshine]])
  tab.visit("/?year=1742")
  expect on_desk(tab) == "The Year 1742" and tab.is_visible("Week 3 of 7")
  choose(tab, :wet)
  tab.reload()
  expect on_desk(tab) == "Year 3 of 4" and tab.is_visible("Week 2 of 8")
}

test "a year that a link opened is still on the desk after a reload" {
  tab = open_tab("/?year=1066")
  tab.reload()
  expect on_desk(tab) == "The Year 1066" and notices(tab).is_empty()
}

test "a link to no year gives a notice, and leaves the desk as it was" {
  name = each("2000", "abc", "999", "", "gentle", "1742.0")
  tab = sit_down()
  choose(tab, :wet)
  saved = storage_of(tab)
  tab.visit("/?year={name}")
  expect notices(tab) == [no_such_year]
  expect on_desk(tab) == "Year 3 of 4" and storage_of(tab) == saved
}

test "a numbered year's almanac has its link, and the old four have none" {
  tab = sit_down()
  load(tab, play(:gentle, List.filled(6, [])))
  expect not tab.is_visible("Copy link") and not tab.is_visible("Copy with stamps")
  tab.click("Read the almanac")
  expect not tab.is_visible("Copy link") and not tab.is_visible("Copy with stamps")
  load(tab, play(:numbered(1500), List.filled(6, [])))
  tab.click(css(".almanac button", text: "Copy link"))
  expect tab.copied() is some(link) and link.ends_with("/?year=1500")
}

type Unwilling {}

Unwilling is Copier {
  fn put(self, text: Str) -> Copier.put { :refused }
}

test "a link that the browser won't copy is shown" with Copier = Unwilling {} {
  tab = open_tab("/?year=1742")
  tab.click("Copy link")
  expect tab.texts(css(".address"))[0].ends_with("/?year=1742") and notices(tab).is_empty()
  tab.click("Close")
  expect tab.count(css(".address")) == 0
}

const unreadable_stamps =
  "That link’s stamps couldn’t be read, so nothing has changed. It may have been cut short."

const question = "Tear up the stamps of The Year 1742?"

test "a link's season is saved, and a reload doesn't bring it again" {
  tab = open_tab(link_to(half_played()))
  expect tab.is_visible("Week 3 of 7") and notices(tab).is_empty()
  expect saved_year(tab, :numbered(1742)) == json.encode(half_played())
  tab.click("Start over")
  tab.click("Tear them up")
  tab.reload()
  expect on_desk(tab) == "The Year 1742" and tab.is_visible("Week 1 of 7")
}

test "a link whose year or stamps can't be read gives a notice, and changes nothing" {
  sound = link_to(half_played())
  (link, notice) = each(
    ("/?year=1742&stamps=!!!", unreadable_stamps),
    ("/?year=1742&stamps=", unreadable_stamps),
    ("/?year=1742&stamps=%C3%A9%C3%A9%C3%A9a", unreadable_stamps),
    (sound[..sound.size - 5], unreadable_stamps),
    ("/?year=1742&stamps=hfGZpgZmN1762", unreadable_stamps),
    ("/?year=1742&stam", unreadable_stamps),
    (week_3_link.replace("&", "&amp;"), unreadable_stamps),
    (sound.replace("1742", "1800"), unreadable_stamps),
    (sound.replace("1742", "2000"), no_such_year),
    (sound.replace("1742", "wet"), no_such_year),
    (sound.replace("year=1742&", ""), no_such_year),
  )
  tab = open_tab(link)
  expect notices(tab) == [notice]
  expect on_desk(tab) == "Year 1 of 4" and storage_of(tab).is_empty()
  tab.store(:local, "career", save_of(Season(:wet), shelf: [play(:numbered(1742), [[:sunshine]])]))
  saved = storage_of(tab)
  tab.visit(link)
  expect notices(tab) == [notice] and not tab.is_visible(question)
  expect on_desk(tab) == "Year 3 of 4" and storage_of(tab) == saved
}

test "a link that's cut anywhere from the word stamps on gives a notice, with & or with &amp;" {
  set_time_limit(120s)
  joint = each("&", "&amp;", "&amp%3B", "&amp;amp;", "&from=mail&")
  rest = "stamps={write_stamps(play(:numbered(1742), [[]]))}"
  tab = open_blank_tab()
  for size in 1..=rest.size {
    if size == rest.size and joint.ends_with("&") { continue }
    tab.visit("/?year=1742{joint}{rest[..size]}")
    expect notices(tab) == [unreadable_stamps]
    expect on_desk(tab) == "Year 1 of 4" and storage_of(tab).is_empty()
  }
}

test "other extras in the address are ignored" {
  tab = open_blank_tab()
  for extra in [
    "&from=mail", "&", "&amp;from=mail", "&s=1", "&stam&from=mail", "&stampsy", "#stam",
  ] {
    tab.visit("/?year=1742{extra}")
    expect tab.is_visible("Week 1 of 7") and notices(tab).is_empty()
    choose(tab, :wet)
  }

  tab.visit("/?from=mail&s")
  expect on_desk(tab) == "Year 3 of 4" and notices(tab).is_empty()
  tab.visit("{link_to(half_played())}&s")
  expect tab.is_visible("Week 3 of 7") and notices(tab).is_empty()
}

test "a link's words may come in any order, and among others" {
  tab = open_tab(
    each("/?stamps=hfGZpgZmN0081762&year=1742", "/?from=mail&year=1742&stamps=hfGZpgZmN0081762#top")
  )
  expect on_desk(tab) == "The Year 1742" and tab.is_visible("Week 3 of 7")
  expect tab.texts(css(".in-town:has(.tag.expel) .name")) == ["Frost"] and notices(tab).is_empty()
}

// The two seasons in which a missing letter once left the check digits right.
fn unlucky_seasons() -> List<Season> {
  var in_1861 =
    playing.muddle_through(:numbered(1861), [[], [(:snow, :delay)], [], [(:bees, :delay)]])
  in_1861.stamp(:snow, :delay)
  in_1587 = playing.muddle_through(:numbered(1587), [
    [(:lambs, :admit), (:mud, :expel)],
    [(:seedlings, :admit), (:bees, :delay)],
    [(:bees, :delay)],
    [],
  ])
  [in_1587, in_1861]
}

test "a copied link with any one character of its stamps left out gives a notice" {
  set_time_limit(120s)
  season = each(unlucky_seasons())
  tab = sit_down()
  load(tab, season)
  link = copy_with_stamps(tab)
  friend = open_blank_tab(browser: "friend")
  for at in "/?year=1000&stamps=".size..link.size {
    friend.visit(link[..at] + link[at + 1..])
    expect notices(friend) == [unreadable_stamps]
    expect on_desk(friend) == "Year 1 of 4" and storage_of(friend).is_empty()
  }

  friend.visit(link)
  expect friend.has_text(css(".gate-bar h2"), "Week 5 of") and notices(friend).is_empty()
  expect saved_year(friend, season.year()) == json.encode(season)
}

test "links that were sent before their letters were counted open as they did" {
  tab = open_tab("/?year=1587&stamps=jsZhLZLZZ7765")
  expect saved_year(tab, :numbered(1587)) == json.encode(unlucky_seasons()[0])
  expect tab.texts(css(".in-town .name")).has("Seedlings") and notices(tab).is_empty()
  tab.visit(winning_link)
  expect tab.texts(css(".score")) == ["11 of 11 harvests gathered"]
}

fn half_played_and(change: fn(edit Season) fails Refusal) -> Season {
  var season = half_played()
  change(edit season)
  season
}

test "a link asks before it replaces this browser's own stamps" {
  own = each(
    play(:numbered(1742), perfect_plan(:numbered(1742))),
    half_played_and(it => it.stamp(:frost, :delay)),
    half_played_and(it => it.stamp(:snow, :delay)),
    half_played_and(it => it.open_gate()),
    // These differ only in the order of week 1, and in leaving Mud unstamped in it.
    playing.muddle_through(:numbered(1742), [
      [(:sunshine, :admit), (:seedlings, :admit), (:mud, :delay)],
    ]),
    play(:numbered(1742), [[:seedlings, :sunshine]]),
  )
  won = play(:gentle, perfect_plan(:gentle))
  tab = sit_down()
  tab.store(:local, "career", each(save_of(own, shelf: [won]), save_of(won, shelf: [own])))
  saved = storage_of(tab)
  tab.visit(link_to(half_played()))
  expect tab.is_visible(question) and storage_of(tab) == saved
  tab.click("Keep them")
  tab.reload()
  expect not tab.is_visible(question) and storage_of(tab) == saved
  tab.visit(link_to(half_played()))
  tab.click("Tear them up")
  expect on_desk(tab) == "The Year 1742" and tab.is_visible("Week 3 of 7")
  expect saved_year(tab, :numbered(1742)) == json.encode(half_played())
  expect saved_year(tab, :gentle) == json.encode(won)
}

test "a link doesn't ask if there are no stamps to lose, or it carries on from them" {
  own = each(
    play(:numbered(1742), [[], [], [], []]),
    half_played(),
    half_played_and(it => it.blot(:frost)),
    half_played_and(it => it.go_back(2)),
    playing.reopened(half_played(), 2),
  )
  tab = sit_down()
  load(tab, own)
  tab.visit(link_to(half_played()))
  expect not tab.is_visible(question) and tab.is_visible("Week 3 of 7")
  expect saved_year(tab, :numbered(1742)) == json.encode(half_played())
}

test "a link asks about the stamps that were rescued from a damaged save" {
  damaged =
    `{"season":{"year":"1742","past":[[["snow","expel"]],[["frost","admit"]]],"current":[]}}`
  tab = sit_down()
  tab.store(:local, "career", damaged, is_heard: false)
  saved = storage_of(tab)
  tab.visit(link_to(half_played()))
  expect tab.is_visible(question) and storage_of(tab) == saved
  tab.click("Tear them up")
  expect saved_year(tab, :numbered(1742)) == json.encode(half_played())
  expect tab.stored(:local, "career.unread") == damaged
}

test "a finished season's link opens its almanac, after a question too" {
  is_asked = each(false, true)
  tab = sit_down()
  if is_asked { load(tab, half_played()) }
  tab.visit(link_to(play(:numbered(1742), List.filled(7, []))))
  if is_asked { tab.click("Tear them up") }
  expect tab.texts(css(".score")) == ["0 of 11 harvests gathered"]
}

// Copies with stamps, and gives the link from its path on.
fn copy_with_stamps(tab: BrowserTab) -> Text {
  (saved, address) = (storage_of(tab), tab.address())
  tab.click("Copy with stamps")
  expect storage_of(tab) == saved and tab.address() == address
  (site, some(query)) = (tab.copied() else "").cut('?') else panic("no link was copied")
  expect site.starts_with("http") and site.ends_with("/")
  expect query.size <= 250 and not query.has(' ') and query[query.size - 1].is_digit()
  "/?{query}"
}

fn stamps_of_week(tab: BrowserTab, number: Int) -> List<Text> {
  tab.texts(css(".stamp-log tbody tr:nth-child({number}) .given > *"))
}

test "a year is begun in one browser, played on in a second and shown off in a third" {
  set_time_limit(120s)
  laptop = sit_down()
  choose(laptop, :numbered(1742))
  stamp(laptop, :seedlings, "Admit")
  stamp(laptop, :sunshine, "Admit")
  stamp(laptop, :mud, "Delay")
  laptop.click("Open the gate")
  wait(2s)
  work(laptop, [[:wolf, :mud]])
  stamp(laptop, :frost, "Expel")
  shown = laptop.texts(css("main"))
  link = copy_with_stamps(laptop)
  expect link == "/?year=1742&stamps=hfGZpgZmN0081762" and laptop.texts(css("main")) == shown
  expect notices(laptop) == ["A link to The Year 1742 has been copied, with your stamps."]

  phone = open_tab(link, browser: "phone")
  expect on_desk(phone) == "The Year 1742" and phone.is_visible("Week 3 of 7")
  expect phone.is_visible("1 of 2 crossings")
  expect phone.texts(css(".index-tab small"))[..4] == ["town", "town", "town", "gone"]
  clerk.call(phone, :frost)
  expect phone.texts(css(".impression")) == ["Expelled"]
  expect phone.has_text(css("tr", showing: "Syrup"), "on course")
  expect phone.has_text(css("tr", showing: "Barley"), "1 of 2 weeks")
  expect phone.texts(css(".post")) == laptop.texts(css(".post"))

  work(phone, [[:snow]])
  phone.reload()
  expect phone.is_visible("Week 4 of 7")
  open_chooser(phone)
  expect phone.texts(css(".begun b, .begun i")) == ["The Year 1742", "In week 4"]
  phone.click("Close")
  phone.click("Back a week")
  expect phone.texts(css(".in-town:has(.tag.expel) .name")) == ["Frost", "Snow"]
  expect laptop.is_visible("Week 3 of 7")
  expect laptop.texts(css(".in-town:has(.tag) .name")) == ["Frost"]

  phone.click("Open the gate")
  wait(2s)
  work(phone, [[:mud, :rain, :lambs], [:wind, :blossom], [:evenings, :seedlings, :bees], []])
  phone.click("Read the almanac")
  friend = open_tab(copy_with_stamps(phone), browser: "friend")
  expect friend.texts(css(".score")) == ["11 of 11 harvests gathered"]
  expect stamps_of_week(friend, 1) == ["Admitted Seedlings", "Admitted Sunshine", "Delayed Mud"]
  expect stamps_of_week(friend, 7) == ["None"]
}

test "weeks that passed unstamped can be copied, and their link leaves other years as they were" {
  tab = open_tab("/?year=1066")
  expect tab.is_disabled("Copy with stamps")
  work(tab, [[], []])
  other = open_tab("/", browser: "other")
  won = play(:gentle, perfect_plan(:gentle))
  other.store(:local, "career", save_of(play(:wet, [[:sunshine]]), shelf: [won]))
  other.visit(copy_with_stamps(tab))
  expect on_desk(other) == "The Year 1066" and other.is_visible("Week 3 of 8")
  expect saved_year(other, :numbered(1066)) == `{"year":"1066","past":[[],[]],"current":[]}`
  open_chooser(other)
  expect other.texts(css(".year i"))
    == ["7 of 7 harvests", "Not begun", "In week 2", "Not begun", "In week 3"]
}

test "a link carries eighty Delays in their order" {
  set_time_limit(120s)
  season = playing.all_delayed(:numbered(1800))
  tab = sit_down()
  load(tab, season)
  friend = open_tab(copy_with_stamps(tab), browser: "friend")
  expect friend.texts(css(".score")) == ["0 of 11 harvests gathered"]
  expect friend.count(css(".given .entry")) == 80
  for week in season.past {
    expect stamps_of_week(friend, week.number)
      == week.stamps.keys().map(who => "Delayed {who.title}")
  }
}

test "Copy link still leaves the stamps out" {
  tab = sit_down()
  load(tab, half_played())
  tab.click("Copy link")
  expect tab.copied() is some(link) and link.ends_with("/?year=1742")
}

test "a link with stamps that the browser won't copy is shown, and fits a phone"
    with Copier = Unwilling {} {
  season = playing.all_delayed(:numbered(1800))
  tab = sit_down()
  tab.resize(360, 740)
  load(tab, season)
  tab.click("Copy with stamps")
  expect tab.texts(css(".address"))[0].ends_with(link_to(season)) and notices(tab).is_empty()
  expect not tab.overflows_horizontally(css("dialog"))
}
