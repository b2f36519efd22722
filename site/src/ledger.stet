// What the browser's storage held when this tab last looked, and what could be read of it.
import json
import ./rules/career { Career, CareerBook }
import ./rules/season { Season, StampBook }
import ./rules/years { Year }

// A browser has no lock on its storage, so each year has a key of its own, and two tabs that save
// different years can't write over each other. Earlier versions of the page kept the whole career
// under one key, which still counts for any year that has no key yet.
pub type Part = whole | desk | year(Year)

pub const key_prefix = "career"

pub fn Part.key(self) -> Text {
  match self {
    :whole => key_prefix
    :desk => "{key_prefix}/desk"
    :year(year) => "{key_prefix}/{year}"
  }
}

pub fn part_at(key: Str) -> Part? {
  if key == key_prefix { return :whole }
  name = try (try key.strip_prefix(key_prefix)).strip_prefix("/")
  if name == "desk" { :desk } else { :year(try Year.read(name)) }
}

pub type Damage = refused_stamps(cut_short: List<Year>) | unreadable

pub type Ledger {
  pub readonly texts: Map<Part, Text> = Map(),
  pub readonly damage: Map<Part, Damage> = Map(),
  whole: Career = Career(),
  desk: Year? = none,
  seasons: Map<Year, Season> = Map(),
}

pub fn Ledger.new(texts: Map<Part, Text>) -> Ledger {
  var ledger = Ledger {}
  ledger.take_in(texts)
  ledger
}

pub fn Ledger.career(self) -> Career { @whole.overlaid(@seasons.values(), @desk) }

pub fn Ledger.has_read_anything(self) -> Bool {
  @texts.any((part, _) => @damage.get(part) is not some(:unreadable))
}

// Reads the parts that have changed. For one that can't be read, the ledger keeps what it had.
pub fn Ledger.take_in(edit self, texts: Map<Part, Text>) {
  for part in @texts.keys() {
    if not texts.has(part) { @forget(part) }
  }

  for part, text in texts {
    if @texts.get(part) == text { continue }
    _ = @damage.swap_remove(part)
    if @read(part, text) is some(damage) { @damage[part] = damage }
  }

  @texts = texts
}

fn Ledger.forget(edit self, part: Part) {
  _ = @damage.swap_remove(part)
  match part {
    :whole => @whole = Career()
    :desk => @desk = none
    :year(year) => _ = @seasons.swap_remove(year)
  }
}

fn Ledger.read(edit self, part: Part, text: Str) -> Damage? {
  match part {
    :whole => {
      if json.try_decode<Career>(text) is some(career) {
        @whole = career
        return none
      }

      book = json.try_decode<CareerBook>(text) else return :unreadable
      (kept, cut_short) = book.rescue()
      @whole = kept
      :refused_stamps(cut_short)
    }
    :desk => {
      @desk = Year.read(text) else return :unreadable
      none
    }
    :year(year) => {
      book = json.try_decode<StampBook>(text) else return :unreadable
      if book.year != year { return :unreadable }
      (kept, is_whole) = book.replay()
      @seasons[year] = kept
      if is_whole { none } else { :refused_stamps([year]) }
    }
  }
}

// The text to put in a damaged part's place.
pub fn Ledger.mended(self, part: Part) -> Text {
  match part {
    :whole => json.encode(@whole)
    :desk => @career().season.year().name()
    :year(year) => json.encode(@career().season_of(year))
  }
}
