// A season's stamps as letters and digits, for a link to carry. Each stamp is a letter, a Z stands
// for opening the gate, and four check digits come last. Links that have been sent rely on all of
// this, and on the order of the travelers, so none of it may change.
import ./season { Season, StampBook }
import ./travelers { Stamp, Traveler }
import ./week { Week }
import ./years { Year }

const gate_letter: u8 = 'Z'
const digit_count = 4

// The largest prime of four digits.
const check_prime = 9973

// Each kind of stamp has twelve letters in a row, one for each traveler.
table first_letter(stamp: Stamp) -> u8 {
  :admit => 'a'
  :expel => 'm'
  :delay => 'A'
}

fn letter_for(who: Traveler, stamp: Stamp) -> u8 {
  claim is_stamp_letter(result)

  first_letter(stamp) + u8(Int(who))
}

spec fn is_stamp_letter(byte: u8) -> Bool { 'a' <= byte <= 'x' or 'A' <= byte <= 'L' }

fn read_letter(letter: u8) -> (Traveler, Stamp)? {
  claim every who: Traveler {
    every stamp: Stamp {
      if letter == letter_for(who, stamp) { result == some((who, stamp)) }
    }
  }

  for stamp in Stamp.all {
    if Traveler.all.get(Int(letter) - first_letter(stamp)) is some(who) { return (who, stamp) }
  }

  none
}

// These three say what the letters are, for the proofs.
spec fn spelled_week(week: Week) -> [u8] {
  claim result.size == week.stamps.size
  claim every byte in result { is_stamp_letter(byte) }

  week.stamps.entry_list().map(entry => letter_for(entry.key, entry.value))
}

spec fn spelled_past(weeks: [Week]) -> [u8] {
  last = weeks.last() else return []
  spelled_past(weeks[..weeks.size - 1]) + spelled_week(last) + [gate_letter]
}

spec fn spelled(season: Season) -> [u8] { spelled_past(season.past) + spelled_week(season.current) }

fn week_letters(week: Week) -> List<u8> {
  claim result == spelled_week(week)
  claim result.size <= 12

  // A week has at most one stamp for each of the twelve travelers.
  proof pigeonhole(week.stamps.keys(), who => who, Traveler.all)
  week.in_order().map(entry => letter_for(entry.key, entry.value))
}

fn season_letters(season: Season) -> List<u8> {
  claim result == spelled(season)
  claim result.size <= 13 * season.past.size + 12
  claim every byte in result { is_stamp_letter(byte) or byte == gate_letter }

  var letters = List<u8>()
  for done, week in season.past {
    invariant letters == spelled_past(season.past[..done]) and letters.size <= 13 * done

    letters += week_letters(week)
    letters.push(gate_letter)
  }

  letters + week_letters(season.current)
}

// With a slip in a letter or in the year, the stamps would often still be allowed, and would bring
// some other season.
fn check_digits(year: Year, letters: [u8]) -> Text {
  claim result.size == digit_count and every byte in result.bytes { '0' <= byte <= '9' }

  var check = 0
  for byte in concat([year.name(), letters]) { check = (check * 10 + byte) % check_prime }

  check.zero_pad(digit_count)
}

pub fn write_stamps(season: Season) -> Text {
  claim result.bytes == spelled(season) + check_digits(season.year(), season_letters(season)).bytes
  claim digit_count <= result.size <= 120 and result[result.size - 1].is_digit()
  claim not result.bytes.has(' ')

  letters = season_letters(season)
  (letters.utf8() else panic("they're all ASCII")) + check_digits(season.year(), letters)
}

// What follows the question mark in a link.
pub fn query_with_stamps(season: Season) -> Text {
  claim result.size <= 250
  claim not result.bytes.has(' ') and result[result.size - 1].is_digit()

  "year={season.year().name()}&stamps={write_stamps(season)}"
}

// Gives the season that's written as this very text, and never a part of one.
pub fn read_stamps(year: Year, text: Str) -> Season? {
  claim if result is some(season) { season.year() == year and write_stamps(season) == text }

  if text.size < digit_count { return none }
  (season, _) = read_book(year, text.bytes[..text.size - digit_count]).replay()

  // This refuses a stray letter, a stamp that breaks a rule, and the wrong check digits.
  if write_stamps(season) == text { season } else { none }
}

fn read_book(year: Year, letters: [u8]) -> StampBook {
  spec parts = letters.parts(gate_letter)
  claim result.year == year and result.past.size == parts.size - 1
  claim every i, stamps in result.past { is_read_from(stamps, parts[i]) }
  claim is_read_from(result.current, parts[parts.size - 1])

  var past = letters.split(gate_letter).list().map(read_week)
  current = past.pop() else panic("a split has at least one part")
  StampBook { year, past, current }
}

fn read_week(letters: [u8]) -> Map<Traveler, Stamp> {
  claim is_read_from(result, letters)

  pairs = letters.filter_map(read_letter)
  stamps = Map.of(pairs, pair => pair)
  prove every week: Week {
    if letters == spelled_week(week) { stamps.entry_list() == week.stamps.entry_list() }
  } by {
    prove every i in 0..letters.size {
      read_letter(letters[i])
        == some((week.stamps.entry_list()[i].key, week.stamps.entry_list()[i].value))
    }

    prove every i in 0..letters.size {
      pairs[i] == (week.stamps.entry_list()[i].key, week.stamps.entry_list()[i].value)
    }
  }

  stamps
}

// If the letters spell a week's stamps, these are those stamps in their order.
spec fn is_read_from(stamps: Map<Traveler, Stamp>, letters: [u8]) -> Bool {
  every week: Week {
    if letters == spelled_week(week) { stamps.entry_list() == week.stamps.entry_list() }
  }
}

// Every season can be read back, and comes with just the stamps that it had, in their order.
pub proof fn link_brings_what_was_copied(copied: Season) {
  claim if write_stamps(copied) returns text {
    if read_stamps(copied.year(), text) returns brought {
      brought is some(found) and found.is_copy_of(copied)
    }
  }

  if write_stamps(copied) returns text {
    if read_stamps(copied.year(), text) returns _ {
      spec letters = text.bytes[..text.size - digit_count]
      prove letters == spelled(copied)
      weeks_come_apart(copied.past, spelled_week(copied.current))
      spec book = read_book(copied.year(), letters)
      prove book.records(copied)
      season.replay_is_exact(book, copied)
      spec played = book.replay().0
      copies_are_spelled_alike(played.past, copied.past)
      prove spelled(played) == spelled(copied)
    }
  }
}

// Whatever the season, its stamps can't be read in any year once a character has been left out.
pub proof fn missing_character_is_refused(copied: Season, at: Int, year: Year, damaged: Str) {
  claim if write_stamps(copied) returns text {
    if 0 <= at < text.size and damaged.bytes == text.bytes[..at] + text.bytes[at + 1..] {
      if read_stamps(year, damaged) returns brought { brought is none }
    }
  }
}

// No stamp's letter is the gate's, so splitting at the gates gives the weeks back.
proof fn weeks_come_apart(past: [Week], rest: [u8]) {
  spec parts = (spelled_past(past) + rest).parts(gate_letter)
  claim parts == past.map(week => spelled_week(week)) + rest.parts(gate_letter)

  if past.last() is some(last) {
    weeks_come_apart(past[..past.size - 1], spelled_week(last) + [gate_letter] + rest)
  }
}

proof fn copies_are_spelled_alike(a: [Week], b: [Week]) {
  require a.size == b.size and every i, week in a { week.is_copy_of(b[i]) }
  claim spelled_past(a) == spelled_past(b)

  if a.size > 0 { copies_are_spelled_alike(a[..a.size - 1], b[..b.size - 1]) }
}
