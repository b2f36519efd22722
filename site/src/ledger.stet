// Reads the browser's storage into a career, and notes which of its texts are damaged.
import json
import ./rules/career { Career }
import ./rules/one_key_save { OneKeyBook, OneKeySave }
import ./rules/season { StampBook }
import ./rules/years { Year }

// A browser has no lock on its storage, so each year has a key of its own, and two tabs that save
// different years can't write over each other. Earlier versions of the page kept the whole career
// under one key, which still counts for any year that has no key yet.
pub type Part = one_key | desk | year(Year)

pub const key_prefix = "career"

pub fn Part.key(self) -> Text {
  match self {
    :one_key => key_prefix
    :desk => "{key_prefix}/desk"
    :year(year) => "{key_prefix}/{year}"
  }
}

pub fn part_at(key: Str) -> Part? {
  if key == key_prefix { return :one_key }
  name = try (try key.strip_prefix(key_prefix)).strip_prefix("/")
  if name == "desk" { :desk } else { :year(try Year.read(name)) }
}

pub type Damage = refused_stamps(cut_short: List<Year>) | unreadable

pub type Ledger {
  pub career: Career = Career(),
  // What the storage held when this tab last looked.
  pub readonly texts: Map<Part, Text> = Map(),
  pub readonly damage: Map<Part, Damage> = Map(),
}

pub fn Ledger.new(texts: Map<Part, Text>) -> Ledger {
  var ledger = Ledger {}
  ledger.take_in(texts)
  ledger
}

pub fn Ledger.has_read_anything(self) -> Bool {
  @texts.any((part, _) => @damage.get(part) is not some(:unreadable))
}

// Reads the parts that have changed. For one that can't be read, the ledger keeps what it had.
pub fn Ledger.take_in(edit self, texts: Map<Part, Text>) {
  for part in @texts.keys() {
    if not texts.has(part) { @forget(part) }
  }

  for part, text in texts {
    if @texts.get(part) == text { continue }
    _ = @damage.swap_remove(part)
    if @read(part, text) is some(damage) { @damage[part] = damage }
  }

  @texts = texts
}

fn Ledger.forget(edit self, part: Part) {
  _ = @damage.swap_remove(part)
  match part {
    :one_key => @career.one_key = OneKeySave()
    :desk => @career.own_keys.desk = none
    :year(year) => @career.own_keys.forget(year)
  }
}

fn Ledger.read(edit self, part: Part, text: Str) -> Damage? {
  match part {
    :one_key => {
      if json.try_decode<OneKeySave>(text) is some(sound) {
        @career.one_key = sound
        return none
      }

      book = json.try_decode<OneKeyBook>(text) else return :unreadable
      (kept, cut_short) = book.rescue()
      @career.one_key = kept
      :refused_stamps(cut_short)
    }
    :desk => {
      @career.own_keys.desk = Year.read(text) else return :unreadable
      none
    }
    :year(year) => {
      book = json.try_decode<StampBook>(text) else return :unreadable
      if book.year != year { return :unreadable }
      (kept, is_whole) = book.replay()
      @career.own_keys.keep(kept)
      if is_whole { none } else { :refused_stamps([year]) }
    }
  }
}

// The text to put in a damaged part's place.
pub fn Ledger.mended(self, part: Part) -> Text {
  match part {
    :one_key => json.encode(@career.one_key)
    :desk => @career.saved_year().name()
    :year(year) => json.encode(@career.saved_season_of(year))
  }
}
