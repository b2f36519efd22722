import json
import random
import test_tabs { BrowserTab, css }
import ./clerk {
  choose, notices, on_desk, open_with, refusal_notice, save_of, save_with_early_bees, saved_year,
  sit_down, stamp, storage_of, work,
}
import ./ledger { Part, part_at }
import ./rules/playing { book_of, drawn_season, perfect_plan, play, reopened, tried_years }
import ./rules/season { Season, StampBook }
import ./rules/travelers { Stamp, Traveler }
import ./rules/week { Refusal, Week }
import ./rules/years { Year }

with test_tabs

const unreadable_notice = "Your save couldn’t be read, so a new game has begun."
const part_lost = "Part of your save couldn’t be read. The rest is as you left it."

test "a save from the first release still loads" {
  // This is spelled out, since `save_of` would follow any change to the form.
  text = `{"season":{"year":"wet","past":[[["rain","admit"]]],"current":[["snow","expel"]]},`
    + `"shelf":[{"year":"gentle","past":[[["sunshine","admit"]],[["mud","admit"],["frost","expel"]]],`
    + `"current":[["bees","expel"],["blossom","delay"]]}]}`
  tab = open_with(text)
  expect tab.is_visible("Week 2 of 8") and tab.texts(css(".crosser")) == ["out"]
  choose(tab, :gentle)
  expect tab.is_visible("Week 3 of 6")
  expect tab.texts(css(".in-town .name")) == ["Snow", "Long Evenings", "Sunshine", "Mud"]
  expect tab.texts(css(".tag")) == ["Delayed", "Expelled"]
}

test "a save whose first stamp is refused reopens its year at week 1" {
  tab = open_with(`{"season":{"year":"wet","past":[[["bees","admit"]]],"current":[]}}`)
  expect tab.is_visible("Week 1 of 8")
}

test "a refused stamp costs only its own week and those after it" {
  tab = open_with(save_with_early_bees())
  expect tab.is_visible("Week 2 of 8") and tab.count(css(".dot")) == 0
  expect tab.texts(css(".in-town .name"))
    == ["Frost", "Snow", "Long Evenings", "Wolf", "North Wind", "Sunshine"]
  expect tab.texts(css(".in-queue .name")).has("Mud")
  expect notices(tab) == [refusal_notice("The Wet Year reopens at week 2.")]
  tab.click("Year 3 of 4")
  expect tab.texts(css(".year i")) == ["7 of 7 harvests", "Not begun", "In week 2", "Not begun"]
  tab.click("Close")
  stamp(tab, :mud, "Admit")
  tab.reload()
  expect tab.is_visible("Week 2 of 8") and tab.texts(css(".impression, .tag.admit")) == ["Admitted"]
  expect notices(tab).is_empty()
  expect tab.stored(:local, "career.unread") == save_with_early_bees()
}

// The Gentle Year is won and on the desk. The Year 1742 is in week 4, and its week 2 admits Frost.
fn save_with_frost_admitted() -> Text {
  numbered = book_of(:numbered(1742), [[(:sunshine, :admit)], [(:frost, :admit)], []])
  save_of(play(:gentle, perfect_plan(:gentle)).stand_in(), shelf: [numbered])
}

test "a link to a numbered year with a refused stamp opens it as it's rescued" {
  tab = sit_down()
  tab.store(:local, "career", save_with_frost_admitted(), is_heard: false)
  tab.visit("/?year=1742")
  expect on_desk(tab) == "The Year 1742" and tab.is_visible("Week 2 of 7")
  expect tab.count(css(".dot")) == 0 and tab.texts(css(".in-town .name")).has("Sunshine")
  expect notices(tab) == [refusal_notice("The Year 1742 reopens at week 2.")]
  expect tab.stored(:local, "career.unread") == save_with_frost_admitted()
  clerk.open_chooser(tab)
  expect tab.texts(css("[data-year=gentle] i")) == ["7 of 7 harvests"]
}

test "every year can be begun, and each keeps its own stamps" {
  set_time_limit(120s)
  shelf = years.numbered_years().map(year => play(year, [[], []]))
  whole = save_of(Season(:gentle), shelf: shelf)
  tab = open_with(whole)
  choose(tab, :numbered(1742))
  work(tab, [[]])
  tab.reload()
  expect tab.is_visible("Week 4 of 7") and notices(tab).is_empty()
  expect tab.stored_keys(:local) == ["career", "career/1742", "career/desk"]
  expect tab.stored(:local, "career") == whole
}

test "the notice names the years that were cut short, though they aren't on the desk" {
  wet = book_of(:wet, [[(:sunshine, :admit)], []], current: [(:mud, :admit)])
  gentle = book_of(:gentle, [[(:sunshine, :admit), (:mud, :admit), (:blossom, :admit)]])
  frozen = book_of(:frozen, [[(:seedlings, :admit)], []], current: [(:lambs, :admit)])
  tab = open_with(save_of(wet, shelf: [gentle, frozen]))
  expect tab.is_visible("Week 3 of 8") and tab.texts(css(".crosser")) == ["in"]
  expect notices(tab) == [
    refusal_notice("The Gentle Year reopens at week 1. The Year the Gate Froze reopens at week 3."),
  ]
  choose(tab, :frozen)
  expect tab.is_visible("Week 3 of 8") and tab.count(css(".dot")) == 0
  expect tab.texts(css(".in-town .name")).has("Seedlings")
  expect tab.texts(css(".in-queue .name")).has("Lambs")
}

test "text that isn't a save begins a new game, and a notice says so" {
  text = each(
    "not a save",
    "",
    "null",
    save_with_early_bees().replace("snow", "sleet"),
    save_with_frost_admitted().replace("1742", "2000"),
    save_with_frost_admitted().replace("1742", "999"),
  )
  tab = open_with(text)
  expect tab.is_visible("Week 1 of 6") and notices(tab) == [unreadable_notice]
  tab.click("Dismiss")
  tab.click("Admit")
  expect notices(tab).is_empty() and tab.stored(:local, "career.unread") == text
  tab.reload()
  expect notices(tab).is_empty() and tab.texts(css(".crosser")) == ["in"]
}

test "every part of a save has a key of its own, and is found by it" {
  parts = [Part.one_key, Part.desk] + years.all_years().map(year => Part.year(year))
  expect parts.all(part => part_at(part.key()) == part)
  expect ["career.unread", "career/", "careers", "career/2000"].all(key => part_at(key) is none)
}

test "a year's own key counts before the one that has every year" {
  tab = open_with(save_of(play(:wet, [[:sunshine], []]), shelf: [play(:early, [[]])]))
  tab.click("Start over")
  tab.click("Tear them up")
  choose(tab, :early)
  tab.reload()
  tab.click("Year 2 of 4")
  expect tab.texts(css(".year i")) == ["Not begun", "In week 2", "Not begun", "Not begun"]
}

test "damage under one year's key costs only that year, and its text is kept" {
  sound = `{"year":"wet","past":[[["sunshine","admit"]],[["mud","admit"]]],"current":[]}`
  (key, text, notice, wet_year) = each(
    (
      "career/wet",
      sound.replace("mud", "bees"),
      refusal_notice("The Wet Year reopens at week 2."),
      "In week 2",
    ),
    ("career/wet", sound.replace("mud", "sleet"), part_lost, "Not begun"),
    ("career/wet", sound.replace("wet", "gentle"), part_lost, "Not begun"),
    ("career/desk", "2000", part_lost, "In week 3"),
  )
  tab = sit_down()
  work(tab, [[:sunshine]])
  tab.store(:local, "career/wet", sound, is_heard: false)
  tab.store(:local, key, text, is_heard: false)
  tab.store(:local, "career.unread", "an earlier one")
  tab.reload()
  expect notices(tab) == [notice] and tab.is_visible("Week 2 of 6")
  work(tab, [[]])
  tab.reload()
  tab.click("Year 1 of 4")
  expect tab.texts(css(".year i")) == ["In week 3", "Not begun", wet_year, "Not begun"]
  expect notices(tab).is_empty() and tab.stored(:local, "career.unread") == "an earlier one"
  expect tab.stored(:local, "career.unread.2") == text
}

test "two years that are damaged in different ways each get a notice, and both texts are kept" {
  wet = json.encode(book_of(:wet, [[(:sunshine, :admit)], [(:bees, :admit)]]))
  early = json.encode(book_of(:early, [[(:snow, :admit)]])).replace("snow", "sleet")
  tab = sit_down()
  clerk.load(tab, play(:numbered(1742), [[], []]))
  tab.store(:local, "career/wet", wet, is_heard: false)
  tab.store(:local, "career/early", early, is_heard: false)
  tab.reload()
  expect notices(tab).sorted() == [part_lost, refusal_notice("The Wet Year reopens at week 2.")]
  work(tab, [[]])
  tab.reload()
  expect notices(tab).is_empty() and on_desk(tab) == "The Year 1742"
  clerk.open_chooser(tab)
  expect tab.texts(css(".year i"))
    == ["Not begun", "Not begun", "In week 2", "Not begun", "In week 4"]
  expect tab.stored(:local, "career.unread") == early
  expect tab.stored(:local, "career.unread.2") == wet
}

test "there's no notice for a sound save, or for none at all" {
  tab = sit_down()
  expect notices(tab).is_empty()
  work(tab, [[:sunshine]])
  tab.reload()
  expect tab.is_visible("Week 2 of 6") and notices(tab).is_empty()
}

test "a rescue is saved even if it leaves no more than a new game" {
  tab = open_with(`{"season":{"year":"gentle","past":[[]],"current":[["bees","admit"]]}}`)
  tab.click("Back a week")
  tab.reload()
  expect tab.is_visible("Week 1 of 6") and notices(tab).is_empty()
}

test "the notice is in view, and covers neither the stamps nor the gate" {
  (width, height) = each((1366, 768), (360, 740))
  tab = open_with(save_with_early_bees())
  tab.resize(width, height)
  notice = tab.bounding_box(css(".toast"))
  expect 0.0 <= notice.x and notice.x + notice.width <= F64(width)
  expect 0.0 <= notice.y and notice.y + notice.height <= F64(height)
  expect tab.bounding_boxes(css(".stamps, .gate-bar")).all(box => not box.overlaps(notice))
}

test "a notice that names hundreds of years stays within the window" {
  (width, height) = each((1366, 768), (360, 740))
  books = years.numbered_years()[..200].map(year => book_of(year, [], current: [(:frost, :admit)]))
  tab = open_with(save_of(book_of(:gentle, []), shelf: books))
  tab.resize(width, height)
  notice = tab.bounding_box(css(".toast"))
  expect 0.0 <= notice.y and notice.y + notice.height <= F64(height)
  expect notices(tab)[0].split_text("reopens at week 1.").list().size == 201
}

// Each stamp that a week would refuse for this reason, beside those that it has.
fn refused_in(week: Week, reason: Refusal) -> List<(Traveler, Stamp)> {
  Traveler.all
    .flat_map(who => Stamp.all.map(order => (who, order)))
    .filter(((who, order)) => not week.stamps.has(who) and week.refusal(who, order) == reason)
}

// Slips refused stamps into up to two drawn weeks of a season's save, and says which week is first.
fn damage(season: Season, reason: Refusal, edit rng: random.Rng) -> (StampBook, Int?) {
  var book = season.stand_in(), first: Int? = none
  weeks = (season.past + [season.current]).filter(week => not refused_in(week, reason).is_empty())
  for _ in 0..min(rng.below(3), weeks.size) {
    week = weeks[rng.below(weeks.size)]
    refused = refused_in(week, reason)
    var stamps = week.stamps.map((who, order) => (who, order))
    stamps.insert(rng.below(stamps.size + 1), refused[rng.below(refused.size)])
    edit page = if week.number <= book.past.size {
      book.past[week.number - 1]
    } else {
      book.current
    }

    page = Map.of(stamps, entry => entry)
    first = min(week.number, first else week.number)
  }

  (book, first)
}

// One year of a drawn save: what's written, what should be kept, and the notice's words for it.
data Drawn { book: StampBook, kept: Season, news: Text? }

fn draw_year(year: Year, seed: Int, reason: Refusal, edit rng: random.Rng) -> Drawn {
  var season = drawn_season(year, seed)
  if reason != :season_over { season.go_back(2 + rng.below(10)) }
  (book, first) = damage(season, reason, edit rng)
  number = first else return Drawn { book, kept: season, news: none }
  news = if number > year.week_count() {
    "{year.title()} keeps every week, and loses the stamps after week {number - 1}."
  } else {
    "{year.title()} reopens at week {number}."
  }

  Drawn { book, kept: reopened(season, number), news }
}

// These two store a drawn save, and give the texts in it that are damaged.
fn store_under_one_key(
  tab: BrowserTab,
  drawn: [Drawn],
  at: Int,
  edit rng: random.Rng,
) -> List<Text> {
  var books = drawn.map(year => year.book)
  desk_book = books.remove(at)
  rng.shuffle(edit books)
  text = save_of(desk_book, shelf: books)
  tab.store(:local, "career", text)
  if drawn.any(year => year.news is not none) { [text] } else { [] }
}

fn store_under_own_keys(tab: BrowserTab, drawn: [Drawn], at: Int) -> List<Text> {
  for year in drawn {
    tab.store(:local, "career/{year.book.year}", json.encode(year.book), is_heard: false)
  }

  tab.store(:local, "career/desk", drawn[at].book.year.name())
  drawn.filter(year => year.news is not none).map(year => json.encode(year.book))
}

test "each year of a drawn save keeps just the weeks before its first refused stamp, and is named" {
  set_time_limit(120s)
  (reason, has_own_keys) = (each(Refusal.all), each(false, true))
  tab = sit_down()
  var years_cut = Set<Year>()
  for seed in 0..16 {
    var rng = random.new(seed)
    var drawn = tried_years.map(year => draw_year(year, seed, reason, edit rng))
    at = seed % tried_years.size
    damaged = if has_own_keys {
      store_under_own_keys(tab, drawn, at)
    } else {
      store_under_one_key(tab, drawn, at, edit rng)
    }

    tab.reload()
    expect on_desk(tab) == if at < 4 { "Year {at + 1} of 4" } else { "The Year {tried_years[at]}" }

    // Years that have keys of their own are named in the order of those keys.
    if has_own_keys { drawn.sort_by(year => year.book.year.name()) }
    news = drawn.filter_map(year => year.news)
    expect notices(tab) == if news.is_empty() { [] } else { [refusal_notice(news.join(" "))] }

    // Turning to another year saves them all.
    choose(tab, tried_years[(at + 1) % tried_years.size])
    for year in drawn {
      expect saved_year(tab, year.book.year) == json.encode(year.kept)
      if year.news is not none { years_cut.add(year.book.year) }
    }

    copies = storage_of(tab).filter((key, _) => key.starts_with("career.unread")).values()
    expect copies.sorted() == damaged.sorted()
    for key in tab.stored_keys(:local) { tab.store(:local, key, none) }
  }

  expect years_cut.size == tried_years.size
}
