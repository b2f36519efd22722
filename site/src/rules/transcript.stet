// A season's stamps as letters and digits, for a link to carry. Each stamp is a letter, a Z stands
// for opening the gate, and four check digits come last. Links that have been sent rely on all of
// this, and on the order of the travelers, so none of it may change.
import ./season { Season, StampBook }
import ./travelers { Stamp, Traveler }
import ./week { Week }
import ./years { Year }

const gate_letter: u8 = 'Z'
const digit_count = 4

// The largest prime of four digits.
const check_prime = 9973

// Each kind of stamp has twelve letters in a row, one for each traveler.
table first_letter(stamp: Stamp) -> u8 {
  :admit => 'a'
  :expel => 'm'
  :delay => 'A'
}

fn letter_for(who: Traveler, stamp: Stamp) -> u8 { first_letter(stamp) + u8(Int(who)) }

fn read_letter(letter: u8) -> (Traveler, Stamp)? {
  for stamp in Stamp.all {
    if Traveler.all.get(Int(letter) - first_letter(stamp)) is some(who) { return (who, stamp) }
  }

  none
}

fn week_letters(week: Week) -> List<u8> { week.stamps.map((who, stamp) => letter_for(who, stamp)) }

fn season_letters(season: Season) -> List<u8> {
  season.past.flat_map(week => week_letters(week) + [gate_letter]) + week_letters(season.current)
}

// With a slip in a letter or in the year, the stamps would often still be allowed, and would bring
// some other season.
fn check_digits(year: Year, letters: [u8]) -> Text {
  var check = 0
  for byte in concat([year.name(), letters]) { check = (check * 10 + byte) % check_prime }
  check.zero_pad(digit_count)
}

pub fn write_stamps(season: Season) -> Text {
  letters = season_letters(season)
  letters.utf8_lossy() + check_digits(season.year(), letters)
}

// What follows the question mark in a link.
pub fn query_with_stamps(season: Season) -> Text {
  "year={season.year().name()}&stamps={write_stamps(season)}"
}

// Gives the season that's written as this very text, and never a part of one.
pub fn read_stamps(year: Year, text: Str) -> Season? {
  if text.size < digit_count { return none }
  var weeks = text.bytes[..text.size - digit_count].split(gate_letter).list().map(read_week)
  current = try weeks.pop()
  (season, _) = StampBook { year, past: weeks, current }.replay()

  // This refuses a stray letter, a stamp that breaks a rule, and the wrong check digits.
  if write_stamps(season) == text { season } else { none }
}

fn read_week(letters: [u8]) -> Map<Traveler, Stamp> {
  Map.of_pairs(letters.filter_map(read_letter))
}
