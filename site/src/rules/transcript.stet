// A season's stamps as letters and digits, for a link to carry. Each stamp is a letter, and a Z
// stands for opening the gate. After the letters come an N, their count in three digits, and four
// check digits. Older links have no N and no count. Links that have been sent rely on all of this,
// and on the order of the travelers, so none of it may change.
import ./season { Season, StampBook, is_copy_of_week }
import ./travelers { Stamp, Traveler }
import ./week { Week }
import ./years { Year }

const gate_letter: u8 = 'Z'
const count_letter: u8 = 'N'

// The count mark is the N and its three digits.
const mark_size = 4
const check_size = 4

// A week has at most one stamp for each traveler, and a past week has the gate's letter too.
const most_stamps_in_a_week = Traveler.all.size
const most_letters_in_a_week = most_stamps_in_a_week + 1

// The longest season has this many past weeks, and one more on the desk.
const most_weeks = 8

const longest_text =
  most_weeks * most_letters_in_a_week + most_stamps_in_a_week + mark_size + check_size

// Links are copied in the counted form, and older ones are still read.
type Form = counted | uncounted

// The largest prime of four digits.
const check_prime = 9973

// Each kind of stamp has twelve letters in a row, one for each traveler.
table first_letter(stamp: Stamp) -> u8 {
  :admit => 'a'
  :expel => 'm'
  :delay => 'A'
}

fn letter_for(who: Traveler, stamp: Stamp) -> u8 {
  claim is_stamp_letter(result)

  first_letter(stamp) + u8(Int(who))
}

spec fn is_stamp_letter(byte: u8) -> Bool { 'a' <= byte <= 'x' or 'A' <= byte <= 'L' }

fn read_letter(letter: u8) -> (Traveler, Stamp)? {
  claim every who: Traveler {
    every stamp: Stamp {
      if letter == letter_for(who, stamp) { result == some((who, stamp)) }
    }
  }

  for stamp in Stamp.all {
    if Traveler.all.get(Int(letter) - first_letter(stamp)) is some(who) { return (who, stamp) }
  }

  none
}

// These three say what the letters are, for the proofs.
spec fn spelled_week(week: Week) -> [u8] {
  claim result.size == week.stamps.size
  claim every byte in result { is_stamp_letter(byte) }

  week.stamps.entry_list().map(entry => letter_for(entry.key, entry.value))
}

spec fn spelled_past(weeks: [Week]) -> [u8] {
  last = weeks.last() else return []
  spelled_past(weeks[..weeks.size - 1]) + spelled_week(last) + [gate_letter]
}

spec fn spelled(season: Season) -> [u8] { spelled_past(season.past) + spelled_week(season.current) }

fn week_letters(week: Week) -> List<u8> {
  claim result == spelled_week(week)
  claim result.size <= most_stamps_in_a_week

  proof pigeonhole(week.stamps.keys(), who => who, Traveler.all)
  week.in_order().map(entry => letter_for(entry.key, entry.value))
}

fn season_letters(season: Season) -> List<u8> {
  claim result == spelled(season)
  claim result.size <= most_letters_in_a_week * season.past.size + most_stamps_in_a_week
  claim every byte in result { is_stamp_letter(byte) or byte == gate_letter }

  var letters = List<u8>()
  for done, week in season.past {
    invariant letters == spelled_past(season.past[..done])
    invariant letters.size <= most_letters_in_a_week * done

    letters += week_letters(week)
    letters.push(gate_letter)
  }

  letters + week_letters(season.current)
}

// With a slip in a letter or in the year, the stamps would often still be allowed, and would bring
// some other season.
fn check_digits(year: Year, letters: [u8]) -> Text {
  claim result.size == check_size and every byte in result.bytes { '0' <= byte <= '9' }

  var check = 0
  for byte in concat([year.name(), letters]) { check = (check * 10 + byte) % check_prime }

  check.zero_pad(check_size)
}

// Check digits miss a dropped letter now and then, but a count never does. The N keeps a link
// that's damaged from passing for an older one.
fn count_mark(count: Size) -> Text {
  require count < 1000
  claim result.size == mark_size and result[0] == count_letter
  claim every i in 1..result.size { '0' <= result[i] <= '9' }
  claim count == 100 * (result[1] - '0') + 10 * (result[2] - '0') + (result[3] - '0')

  var mark = ""
  mark.push(count_letter)
  mark.push('0' + u8(count / 100))
  mark.push('0' + u8(count / 10 % 10))
  mark.push('0' + u8(count % 10))
  mark
}

pub fn write_stamps(season: Season, form: Form = :counted) -> Text {
  spec mark = if form == :counted { count_mark(season_letters(season).size).bytes } else { [] }
  claim result.bytes
    == spelled(season) + mark + check_digits(season.year(), season_letters(season)).bytes
  claim ending_size(form) <= result.size <= longest_text and result[result.size - 1].is_digit()
  claim not result.bytes.has(' ')
  claim if form == :counted { has_true_count(result.bytes) } else { has_no_count(result.bytes) }

  letters = season_letters(season)
  (letters.utf8() else panic("they're all ASCII"))
    + (if form == :counted { count_mark(letters.size) } else { "" })
    + check_digits(season.year(), letters)
}

// How many characters come after the letters.
table ending_size(form: Form) -> Size {
  :counted   => mark_size + check_size
  :uncounted => check_size
}

fn form_of(text: Str) -> Form {
  if text.bytes.get(text.size - ending_size(:counted)) == count_letter {
    :counted
  } else {
    :uncounted
  }
}

// These two are the shapes that a link's stamps can have, for the proofs.
spec fn has_true_count(text: [u8]) -> Bool {
  mark = text.size - ending_size(:counted)
  mark >= 0
    and text[mark] == count_letter
    and (every i in mark + 1..text.size { '0' <= text[i] <= '9' })
    and mark == 100 * (text[mark + 1] - '0') + 10 * (text[mark + 2] - '0') + (text[mark + 3] - '0')
}

spec fn has_no_count(text: [u8]) -> Bool {
  every i in 0..text.size - check_size { is_stamp_letter(text[i]) or text[i] == gate_letter }
}

// Gives the season that's written as this very text, and never a part of one.
pub fn read_stamps(year: Year, text: Str) -> Season? {
  claim if result is some(season) {
    season.year() == year and write_stamps(season, form: form_of(text)) == text
  }

  claim result is none or has_true_count(text.bytes) or has_no_count(text.bytes)

  form = form_of(text)
  if text.size < ending_size(form) { return none }
  letters = text.bytes[..text.size - ending_size(form)]
  (season, _) = read_book(year, letters).replay()

  // This refuses a stray letter, a stamp that breaks a rule, and the wrong count or check digits.
  if write_stamps(season, form: form) == text { season } else { none }
}

fn read_book(year: Year, letters: [u8]) -> StampBook {
  spec parts = letters.parts(gate_letter)
  claim result.year == year and result.past.size == parts.size - 1
  claim every i, stamps in result.past { is_read_from(stamps, parts[i]) }
  claim is_read_from(result.current, parts[parts.size - 1])

  var past = letters.split(gate_letter).list().map(read_week)
  current = past.pop() else panic("a split has at least one part")
  StampBook { year, past, current }
}

fn read_week(letters: [u8]) -> Map<Traveler, Stamp> {
  claim is_read_from(result, letters)

  pairs = letters.filter_map(read_letter)
  stamps = Map.of(pairs, pair => pair)
  prove every week: Week {
    if letters == spelled_week(week) { stamps.entry_list() == week.stamps.entry_list() }
  } by {
    prove every i in 0..letters.size {
      read_letter(letters[i])
        == some((week.stamps.entry_list()[i].key, week.stamps.entry_list()[i].value))
    }

    prove every i in 0..letters.size {
      pairs[i] == (week.stamps.entry_list()[i].key, week.stamps.entry_list()[i].value)
    }
  }

  stamps
}

// If the letters spell a week's stamps, these are those stamps in their order.
spec fn is_read_from(stamps: Map<Traveler, Stamp>, letters: [u8]) -> Bool {
  every week: Week {
    if letters == spelled_week(week) { stamps.entry_list() == week.stamps.entry_list() }
  }
}

// Every season can be read back, and comes with just the stamps that it had, in their order.
// That holds for older links too.
pub proof fn link_brings_what_was_copied(copied: Season, form: Form, text: Str) {
  require text == write_stamps(copied, form: form)
  claim if read_stamps(copied.year(), text) returns brought {
    brought is some(found) and found.is_copy_of(copied)
  }

  if read_stamps(copied.year(), text) returns _ {
    prove form_of(text) == form
    spec letters = text.bytes[..text.size - ending_size(form)]
    prove letters == spelled(copied)
    weeks_come_apart(copied.past, spelled_week(copied.current))
    spec book = read_book(copied.year(), letters)
    prove book.records(copied)
    season.replay_is_exact(book, copied)
    spec played = book.replay().0
    copies_are_spelled_alike(played.past, copied.past)
    prove spelled(played) == spelled(copied)
  }
}

// Whatever the season, its stamps can't be read in any year once a character has been left out.
// Without a letter the count is wrong, and without anything else the N is out of place and too many
// digits come last for an older link.
pub proof fn missing_character_is_refused(copied: Season, at: Int, year: Year, damaged: Str) {
  claim if write_stamps(copied) returns text {
    if 0 <= at < text.size and damaged.bytes == text.bytes[..at] + text.bytes[at + 1..] {
      if read_stamps(year, damaged) returns brought { brought is none }
    }
  }
}

// No stamp's letter is the gate's, so splitting at the gates gives the weeks back.
proof fn weeks_come_apart(past: [Week], rest: [u8]) {
  spec parts = (spelled_past(past) + rest).parts(gate_letter)
  claim parts == past.map(week => spelled_week(week)) + rest.parts(gate_letter)

  if past.last() is some(last) {
    weeks_come_apart(past[..past.size - 1], spelled_week(last) + [gate_letter] + rest)
  }
}

proof fn copies_are_spelled_alike(a: [Week], b: [Week]) {
  require a.size == b.size and every i, week in a { is_copy_of_week(week, b[i]) }
  claim spelled_past(a) == spelled_past(b)

  if a.size > 0 { copies_are_spelled_alike(a[..a.size - 1], b[..b.size - 1]) }
}
