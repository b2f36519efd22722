// Keeps the career in the browser, and rescues what it can of a save that's damaged.
import json
import storage
import widgets/toasts
import ./rules/career { Career, CareerBook, Change }
import ./rules/season { Season }

const save_key = "career"

// The slot refuses a damaged save. So it copies that text to "career.unread" before it writes over
// it, and writes nothing if there's no room for the copy.
live slot = storage.slot(save_key, Career())
live other_tabs = storage.watch(save_key, on.outside_change: look_over())

var last_seen: Text? = none

// This stands in for a damaged save until the next change is made.
var rescued: Career? = none

pub live career = @rescued else @slot.value

task open_the_save { look_over() }

// This takes a Change and not a closure, so that no caller can replace the whole career.
pub fn change(wanted: Change) {
  // A tab that has been asleep may not have heard of the damage.
  look_over()
  if @rescued.take() is some(kept) { @slot.set(kept) }
  @slot.change(it => it.apply(wanted))
  @last_seen = Storage.get(:local, save_key)
}

// Takes in whatever other tabs have saved while this one was asleep.
pub fn catch_up() {
  look_over()
  @slot.read_again()
}

fn look_over() {
  stored = Storage.get(:local, save_key)
  if stored == @last_seen { return }
  @last_seen = stored
  @rescued = none
  text = stored else return
  if json.try_decode<Career>(text) is not none { return }
  if json.try_decode<CareerBook>(text) is some(book) {
    (kept, cut_short) = book.rescue()
    @rescued = kept
    news = cut_short.map(year => "{reopening(kept.season_of(year))} ").join("")
    warn("Your save had stamps that the rules refuse. {news}The rest is as you left it.")
  } else if @slot.found is none {
    warn("Your save couldn’t be read, so a new game has begun.")
  } else {
    warn("Your save couldn’t be read, so the game that’s open here will take its place.")
  }
}

fn reopening(season: Season) -> Text {
  title = season.year().title()
  if season.is_over() {
    "{title} keeps every week, and loses the stamps after week {season.past.size}."
  } else {
    "{title} reopens at week {season.current.number}."
  }
}

// The notice stays until it's dismissed.
pub fn warn(words: Str) { toasts.show(words, kind: :warning, duration: 0s) }
