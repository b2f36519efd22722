// Helpers that work the desk as a person would, for the page tests.
import json { Json }
import test_tabs { BrowserTab, css, open_tab, wait }
import ./rules/one_key_save { OneKeySave }
import ./rules/playing { book_of, perfect_plan, play }
import ./rules/season { Season }
import ./rules/transcript { write_stamps }
import ./rules/travelers { Traveler }
import ./rules/years { Year }

// Older links to 1742. The first brings `playing.half_played()`, and the second wins from there.
pub const week_3_link = "/?year=1742&stamps=hfGZpgZm1762"
pub const winning_link = "/?year=1742&stamps=hfGZpgZmnZsijZqkZotlZZ2377"
pub const two_delays_link = "/?year=1742&stamps=FZGZ0929"

pub fn link_to(season: Season) -> Text { "/?year={season.year()}&stamps={write_stamps(season)}" }

pub fn sit_down() -> BrowserTab { open_tab("/") }

// The text of a save that has every year under one key. It takes Seasons, or StampBooks for a save
// whose stamps break the rules.
pub fn save_of<T: Json>(season: T, shelf: [T] = []) -> Text {
  `{"season":` + json.encode(season) + `,"shelf":` + json.encode(shelf) + "}"
}

// The Gentle Year is won and put aside. In the Wet Year's week 2, the Bees have no visa yet.
pub fn save_with_early_bees() -> Text {
  wet = book_of(:wet, [[(:sunshine, :admit)], [(:mud, :admit), (:bees, :admit)], [(:snow, :expel)]])
  save_of(wet, shelf: [play(:gentle, perfect_plan(:gentle)).stand_in()])
}

pub fn open_with(text: Str) -> BrowserTab {
  tab = sit_down()
  tab.store(:local, "career", text)
  tab.reload()
  tab
}

// Puts a season on the desk, as if another tab had played it.
pub fn load(tab: BrowserTab, season: Season, is_heard: Bool = true) {
  tab.store(:local, "career/{season.year()}", json.encode(season), is_heard: is_heard)
  tab.store(:local, "career/desk", season.year().name(), is_heard: is_heard)
}

// Every key that the browser has, with its text.
pub fn storage_of(tab: BrowserTab) -> Map<Text, Text> {
  Map.of(tab.stored_keys(:local), key => (key, tab.stored(:local, key) else panic("it's listed")))
}

// As text, so that the order of the stamps counts.
pub fn saved_year(tab: BrowserTab, year: Year) -> Text {
  if tab.stored(:local, "career/{year}") is some(text) { return text }
  whole = tab.stored(:local, "career") else return json.encode(Season(year))
  json.encode(json.decode<OneKeySave>(whole).season_of(year))
}

pub fn call(tab: BrowserTab, who: Traveler) { tab.click(css(".index-tab[data-tip='{who.title}']")) }

pub fn stamp(tab: BrowserTab, who: Traveler, order: Str) {
  call(tab, who)
  tab.click(order)
}

// Sends each week's travelers through the gate, in whichever direction they can go.
pub fn work(tab: BrowserTab, weeks: List<List<Traveler>>) {
  for crossers in weeks {
    for who in crossers {
      call(tab, who)
      tab.click(if tab.has_text(css(".particulars"), "In town") { "Expel" } else { "Admit" })
    }

    tab.click(if crossers.is_empty() { "Let the week pass" } else { "Open the gate" })
    wait(2s)
  }
}

// The weeks in which a chart has a cell that matches the selector.
pub fn weeks_drawn(tab: BrowserTab, selector: Str) -> List<Int> {
  total = tab.count(css(selector))
  var weeks = List<Int>()
  for week in 1..=8 {
    if weeks.size == total { break }
    if tab.count(css("{selector}[data-week='{week}']")) > 0 { weeks.push(week) }
  }

  weeks
}

// Works the whole of the first year, and opens its almanac.
pub fn finish(weeks: List<List<Traveler>>) -> BrowserTab {
  tab = sit_down()
  work(tab, weeks)
  tab.click("Read the almanac")
  tab
}

pub fn open_chooser(tab: BrowserTab) { tab.click(css(".masthead [aria-haspopup]")) }

pub fn choose(tab: BrowserTab, year: Year) {
  open_chooser(tab)
  if year is :numbered(number) {
    tab.type("Year’s number", "{number}")
    tab.click("Open that year")
  } else {
    tab.click(css(".year[data-year='{year}']"))
  }
}

// What the masthead calls the year that's on the desk.
pub fn on_desk(tab: BrowserTab) -> Text { tab.texts(css(".masthead [aria-haspopup]"))[0] }

pub fn notices(tab: BrowserTab) -> List<Text> { tab.texts(css(".toast > span")) }

pub fn refusal_notice(news: Str) -> Text {
  "Your save had stamps that the rules refuse. {news} The rest is as you left it."
}

pub table Screen | width: Int | height: Int {
  phone          | 390        | 844
  laptop         | 1366       | 768
}

// Calls each of the year's travelers, and expects the stamps' captions to be in view. A phone's
// gate bar covers the foot of the window. A click scrolls, so this measures from the top of the
// page.
pub fn expect_captions_in_view(tab: BrowserTab, year: Year, screen: Screen) {
  floor = if screen == :phone { tab.bounding_box(css(".gate-bar")).y } else { F64(screen.height) }
  for who in year.cast() {
    call(tab, who)
    top = tab.bounding_box(css(".masthead")).y
    captions = tab.bounding_boxes(css(".stamp small"))
    expect captions.size == 3 and captions.all(box => box.y + box.height - top <= floor)
  }
}
