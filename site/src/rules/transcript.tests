import json
import ./playing { all_delayed, drawn_season, half_played, muddle_through, play }

// Two Maps are equal in any order, but a save's text has the stamps in the order they were given.
fn reads_back(season: Season) -> Bool {
  Form.all.all(
    form => read_stamps(season.year(), write_stamps(season, form: form)) is some(brought)
      and json.encode(brought) == json.encode(season)
  )
}

test "the letters and digits are those that links have been sent with" {
  expect write_stamps(half_played()) == "hfGZpgZmN0081762"
  expect write_stamps(play(:numbered(1066), [[], []])) == "ZZN0025105"
  expect write_stamps(half_played(), form: :uncounted) == "hfGZpgZm1762"
  expect write_stamps(play(:numbered(1066), [[], []]), form: :uncounted) == "ZZ5105"
  expect Stamp.all.map(stamp => Traveler.all.map(who => letter_for(who, stamp)).utf8_lossy())
    == ["abcdefghijkl", "mnopqrstuvwx", "ABCDEFGHIJKL"]
  expect Traveler.all.map(who => who.name).join(" ")
    == "frost snow evenings wolf wind sunshine mud seedlings rain lambs blossom bees"
}

test "any season reads back, with its stamps in their order" (
  year: Year,
  weeks: List<List<(Traveler, Stamp)>>,
  on_desk: u8,
) {
  var season = muddle_through(year, weeks)
  season.go_back(on_desk % 10)
  expect reads_back(season)
}

test "a crowded season of every numbered year reads back" {
  set_time_limit(120s)
  expect years.numbered_years().all(year => reads_back(all_delayed(year)))
}

test "stamps that are cut short at either end, or have one slip, are refused" {
  set_time_limit(120s)
  season = each(half_played(), drawn_season(:numbered(1800), 7))
  (year, text) = (season.year(), write_stamps(season, form: each(Form.all)))
  expect reads_back(season)
  for at in 0..text.size {
    (before, rest) = (text[..at], text[at + 1..])
    var slips: List<Text> = [before, rest, before + rest]
    for other in "abcdefghijklmnopqrstuvwxyzABCDEFGHIJKLNZ0123456789!é".chars {
      slips.push("{before}{other}{rest}")
    }

    if not rest.is_empty() {
      slips.push(before + rest[..1] + text[at..at + 1] + rest[1..])
    }

    expect slips.all(slip => slip == text or read_stamps(year, slip) is none)
  }
}

test "stamps that break a rule are refused whole, though their check digits are right" {
  year = Year.numbered(1742)

  // Admitting Frost, too early a visa, too many crossers, two stamps on Mud, a stamp on someone who
  // has gone, a stamp after the last week, and a week too many.
  letters = each("fZa", "fZl", "mnop", "GAG", "mZA", "ZZZZZZZA", "ZZZZZZZZ")
  expect read_stamps(year, letters + check_digits(year, letters)) is none
  expect read_stamps(year, letters + count_mark(letters.size) + check_digits(year, letters)) is none
  expect read_stamps(year, "fZg" + check_digits(year, "fZg")) is not none
}

test "stamps can't be read in any year but their own" {
  season = play(:numbered(1066), [[], []])
  text = write_stamps(season, form: each(Form.all))
  expect years.numbered_years().filter(year => read_stamps(year, text) is not none)
    == [:numbered(1066)]
}
