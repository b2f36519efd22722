// Helpers that work the desk as a person would, for the page tests.
import json
import test_tabs { BrowserTab, css, open_tab, wait }
import ./rules/career { Career }
import ./rules/season { Season }
import ./rules/travelers { Traveler }
import ./rules/years { Year }

pub fn sit_down() -> BrowserTab { open_tab("/") }

// The text of a save that has this season on the desk, and every year under one key.
pub fn save_of(season: Season, shelf: [Season] = []) -> Text {
  `{"season":` + json.encode(season) + `,"shelf":` + json.encode(shelf) + "}"
}

// Puts a season on the desk, as if another tab had played it.
pub fn load(tab: BrowserTab, season: Season, is_heard: Bool = true) {
  tab.store(:local, "career/{season.year()}", json.encode(season), is_heard: is_heard)
  tab.store(:local, "career/desk", season.year().name(), is_heard: is_heard)
}

// Every key that the browser has, with its text.
pub fn storage_of(tab: BrowserTab) -> Map<Text, Text> {
  Map.of(tab.stored_keys(:local), key => (key, tab.stored(:local, key) else panic("it's listed")))
}

// As text, so that the order of the stamps counts.
pub fn saved_year(tab: BrowserTab, year: Year) -> Text {
  if tab.stored(:local, "career/{year}") is some(text) { return text }
  whole = tab.stored(:local, "career") else return json.encode(Season(year))
  json.encode(json.decode<Career>(whole).season_of(year))
}

pub fn call(tab: BrowserTab, who: Traveler) { tab.click(css(".index-tab[data-tip='{who.title}']")) }

pub fn stamp(tab: BrowserTab, who: Traveler, order: Str) {
  call(tab, who)
  tab.click(order)
}

// Sends each week's travelers through the gate, in whichever direction they can go.
pub fn work(tab: BrowserTab, weeks: List<List<Traveler>>) {
  for crossers in weeks {
    for who in crossers {
      call(tab, who)
      tab.click(if tab.has_text(css(".particulars"), "In town") { "Expel" } else { "Admit" })
    }

    tab.click(if crossers.is_empty() { "Let the week pass" } else { "Open the gate" })
    wait(2s)
  }
}

// The weeks in which a chart has a cell that matches the selector.
pub fn weeks_drawn(tab: BrowserTab, selector: Str) -> List<Int> {
  total = tab.count(css(selector))
  var weeks = List<Int>()
  for week in 1..=8 {
    if weeks.size == total { break }
    if tab.count(css("{selector}[data-week='{week}']")) > 0 { weeks.push(week) }
  }

  weeks
}

// Works the whole of the first year, and opens its almanac.
pub fn finish(weeks: List<List<Traveler>>) -> BrowserTab {
  tab = sit_down()
  work(tab, weeks)
  tab.click("Read the almanac")
  tab
}

pub fn open_chooser(tab: BrowserTab) { tab.click(css(".masthead [aria-haspopup]")) }

pub fn choose(tab: BrowserTab, year: Year) {
  open_chooser(tab)
  if year is :numbered(number) {
    tab.type("Year’s number", "{number}")
    tab.click("Open that year")
  } else {
    tab.click(css(".year[data-year='{year}']"))
  }
}

// What the masthead calls the year that's on the desk.
pub fn on_desk(tab: BrowserTab) -> Text { tab.texts(css(".masthead [aria-haspopup]"))[0] }

pub fn notices(tab: BrowserTab) -> List<Text> { tab.texts(css(".toast > span")) }
