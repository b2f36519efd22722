// Keeps the career in the browser, and rescues what it can of a save that's damaged.
import json
import storage
import ./ledger { Ledger, Part, key_prefix, part_at }
import ./notices { warn }
import ./rules/career { Career, Change }
import ./rules/season { Season }

live other_tabs = storage.watch(key_prefix, on.outside_change: catch_up())

var ledger = Ledger(stored_texts())

// The damaged texts that a notice has told of.
var told = Map<Part, Text>()

pub live career = @ledger.career
pub live is_unsaved = @ledger.career.is_unsaved()

task open_the_save { tell_of_damage(had_game: false) }

// Changes the latest career, and saves it if there's room. Returns false, and writes nothing, if
// the rules want a yes for that. It takes a Change and not a closure, so that no caller can replace
// the whole career.
pub fn change(wanted: Change) -> Bool {
  catch_up()
  if not @ledger.career.apply(wanted) { return false }
  @ledger.career.forget_what_is_saved()
  write_out()

  // Only what's read back counts as saved.
  catch_up()
  true
}

// `career` is what this tab shows, and may be behind if the tab has been asleep. This never is.
pub fn latest() -> Career {
  catch_up()
  @career
}

// Takes in whatever has been saved since this tab last looked, even while it was asleep.
fn catch_up() {
  texts = stored_texts()
  if texts == @ledger.texts { return }
  had_game = @ledger.has_read_anything()
  saved_before = @career.unsaved.seasons.keys().map(year => @career.saved_season_of(year))
  @ledger.take_in(texts)
  tell_of_damage(had_game: had_game)
  for before in saved_before {
    if @ledger.career.give_way(before) {
      title = before.year().title()
      warn("Another tab has played {title}, and that replaces what couldn’t be saved here.")
    }
  }

  @ledger.career.forget_what_is_saved()
}

fn stored_texts() -> Map<Part, Text> {
  var texts = Map<Part, Text>()
  for key in Storage.keys(:local) {
    part = part_at(key) else continue
    texts[part] = Storage.get(:local, key) else continue
  }

  texts
}

// Writes only the parts that are damaged or that this tab has changed, as far as there's room.
fn write_out() {
  for part, _ in @ledger.damage {
    if not (set_aside(@ledger.texts[part]) and write(part, @ledger.mended(part))) { return }
  }

  for year, season in @career.unsaved.seasons { _ = write(:year(year), json.encode(season)) }

  if @career.unsaved.desk is some(year) and year != @career.saved_year() {
    _ = write(:desk, year.name())
  }
}

fn write(part: Part, text: Str) -> Bool { Storage.set(:local, part.key(), text) }

// Keeps a copy of a damaged text that's about to be written over, and says whether there was room.
fn set_aside(text: Str) -> Bool {
  var key = "{key_prefix}.unread", number = 1
  while Storage.get(:local, key) is some(kept) {
    if kept == text { return true }
    number += 1
    key = "{key_prefix}.unread.{number}"
  }

  Storage.set(:local, key, text)
}

fn tell_of_damage(had_game: Bool) {
  news = @ledger.damage.filter((part, _) => @told.get(part) != @ledger.texts[part]).values()
  @told = Map.of(@ledger.damage.keys(), part => (part, @ledger.texts[part]))
  if news.any(damage => damage is :refused_stamps(_)) {
    cut_short = news.flat_map(damage => if damage is :refused_stamps(years) { years } else { [] })
    reopenings = cut_short.map(year => "{reopening(@career.saved_season_of(year))} ").join("")
    warn("Your save had stamps that the rules refuse. {reopenings}The rest is as you left it.")
  }

  if not news.has(:unreadable) { return }
  if had_game {
    warn("Your save couldn’t be read, so the game that’s open here will take its place.")
  } else if @ledger.has_read_anything() {
    warn("Part of your save couldn’t be read. The rest is as you left it.")
  } else {
    warn("Your save couldn’t be read, so a new game has begun.")
  }
}

fn reopening(season: Season) -> Text {
  title = season.year().title()
  if season.is_over() {
    "{title} keeps every week, and loses the stamps after week {season.past.size}."
  } else {
    "{title} reopens at week {season.current.number}."
  }
}
