import test_tabs { BrowserTab, css }
import ./clerk { choose, on_desk, open_chooser, save_of, sit_down, storage_of, work }
import ./rules/playing { perfect_plan, play }

with test_tabs

// The open chooser's numbered years, each with its progress.
fn listed(tab: BrowserTab) -> List<(Text, Text)> {
  (titles, progress) = (tab.texts(css(".begun b")), tab.texts(css(".begun i")))
  List.filled_by(titles.size, i => (titles[i], progress[i]))
}

test "the chooser grades the four years, and with no save lists no other" {
  tab = sit_down()
  tab.click("Year 1 of 4")
  expect tab.texts(css(".year .grade")) == [
    "Mild, with 156 ways to win",
    "Brisk, with 68 ways to win",
    "Bitter, with 14 ways to win",
    "Bitter, with 7 ways to win",
  ]
  expect listed(tab).is_empty()
}

test "anything but a number in the annals is refused, and changes nothing" {
  typed = each("999", "2000", "17.5", "spring", "", "wet", "17 42", "99999999999999999999")
  tab = sit_down()
  work(tab, [[:sunshine]])
  saved = storage_of(tab)
  open_chooser(tab)
  tab.type("Year’s number", typed)
  tab.click("Open that year")
  expect tab.texts(css(".refusal")) == ["Type a whole number from 1000 to 1999."]
  expect on_desk(tab) == "Year 1 of 4" and storage_of(tab) == saved
}

test "typing on takes a refusal away, and opens nothing until the button is pressed" {
  tab = sit_down()
  open_chooser(tab)
  tab.type("Year’s number", "174")
  tab.click("Open that year")
  expect tab.texts(css(".refusal")) == ["Type a whole number from 1000 to 1999."]
  tab.type("Year’s number", "1742")
  expect tab.count(css(".refusal")) == 0 and on_desk(tab) == "Year 1 of 4"
  tab.click("Open that year")
  expect on_desk(tab) == "The Year 1742"
}

test "a typed number opens its year, whatever spaces are around it" {
  (typed, title) = each(
    (" 1742 ", "The Year 1742"),
    ("1000", "The Year 1000"),
    ("\u{a0}1999\u{3000}", "The Year 1999"),
  )
  tab = sit_down()
  open_chooser(tab)
  tab.type("Year’s number", typed)
  tab.press_in("Year’s number", "enter")
  expect on_desk(tab) == title and not tab.is_visible("Choose a year")
}

test "the desk's keys do nothing while a number is typed" {
  tab = sit_down()
  open_chooser(tab)
  for key in ["a", "g"] { tab.press_in("Year’s number", key) }
  expect storage_of(tab).is_empty()
}

test "the numbered years that have been begun are listed in order, and each keeps its stamps" {
  tab = sit_down()
  work(tab, perfect_plan(:gentle))
  choose(tab, :numbered(1742))
  work(tab, [[], []])
  choose(tab, :numbered(1066))
  work(tab, [[]])
  choose(tab, :numbered(1500))
  tab.reload()
  expect on_desk(tab) == "The Year 1500"
  open_chooser(tab)
  expect listed(tab) == [("The Year 1066", "In week 2"), ("The Year 1742", "In week 3")]
  expect tab.texts(css(".begun .grade"))
    == ["Bitter, with 12 ways to win", "Bitter, with 8 ways to win"]
  expect tab.texts(css("[data-year=gentle] i")) == ["7 of 7 harvests"]
  tab.click(css("[data-year='1742']"))
  tab.click("Start over")
  expect tab.is_visible("Tear up the stamps of The Year 1742?")
  tab.click("Tear them up")
  open_chooser(tab)
  expect listed(tab) == [("The Year 1066", "In week 2")]
}

test "one stamp begins the year on the desk" {
  tab = sit_down()
  choose(tab, :numbered(1000))
  tab.click("Delay")
  open_chooser(tab)
  expect listed(tab) == [("The Year 1000", "In week 1")]
}

fn ask_for(tab: BrowserTab, grade: Grade) {
  open_chooser(tab)
  tab.click("A {grade.name} year")
}

fn numbered_on_desk(tab: BrowserTab) -> Year {
  read_numbered(on_desk(tab).replace("The Year ", "")) else panic("an old year is on the desk")
}

test "asking for a grade again and again draws a new year of it each time" {
  set_time_limit(120s)
  (grade, fewest, most) = each((Grade.bitter, 1, 19), (Grade.brisk, 20, 99), (Grade.mild, 100, 500))
  tab = sit_down()
  var drawn = Set<Year>()
  for _ in 0..20 {
    ask_for(tab, grade)
    drawn.add(numbered_on_desk(tab))
    work(tab, [[]])
  }

  expect drawn.size == 20 and drawn.keys().all(year => fewest <= ways_to_win(year) <= most)
}

fn bitter_years() -> List<Year> {
  years.numbered_years().filter(year => ways_to_win(year) < 20)
}

const none_left = "There’s no other bitter year left to begin."

test "the last bitter year is drawn, though it has been looked at, and then none is left" {
  is_heard = each(true, false)
  tab = sit_down()
  last = bitter_years()[100]
  shelf = bitter_years().map(year => if year == last { Season(year) } else { play(year, [[]]) })
  tab.store(:local, "career", save_of(Season(:wet), shelf: shelf), is_heard: is_heard)
  ask_for(tab, :bitter)
  expect numbered_on_desk(tab) == last and not tab.is_visible(none_left)
  saved = storage_of(tab)
  ask_for(tab, :bitter)
  expect tab.is_visible(none_left) and storage_of(tab) == saved
}

test "with every bitter year begun, the chooser and the almanac both say that none is left" {
  tab = sit_down()
  text = save_of(
    play(:frozen, perfect_plan(:frozen)),
    shelf: bitter_years().map(year => play(year, [[]])),
  )
  tab.store(:local, "career", text)
  saved = storage_of(tab)
  ask_for(tab, :bitter)
  expect tab.is_visible(none_left) and listed(tab).size == bitter_years().size
  tab.click("Dismiss")
  tab.click("Close")
  tab.click("Read the almanac")
  tab.click("On to another bitter year")
  expect tab.is_visible(none_left)
    and tab.texts(css(".title-page h2")) == ["The Year the Gate Froze"]
  expect storage_of(tab) == saved
}

test "the fourth year's almanac goes on to a bitter year of the annals" {
  tab = sit_down()
  clerk.load(tab, play(:frozen, perfect_plan(:frozen)))
  tab.click("Read the almanac")
  tab.click("On to another bitter year")
  expect ways_to_win(numbered_on_desk(tab)) < 20 and tab.has_text(css(".gate-bar h2"), "Week 1 of")
}

test "a laptop shows the annals without scrolling, and a phone fits them" {
  tab = sit_down()
  begun = bitter_years()[..30].map(year => play(year, [[]]))
  tab.store(:local, "career", save_of(Season(:wet), shelf: begun))
  tab.resize(1366, 768)
  open_chooser(tab)
  boxes = tab.bounding_boxes(css(".lookup, .draws, .begun"))
  expect boxes.size == 3 and boxes.all(box => box.y >= 0.0 and box.y + box.height <= 768.0)
  tab.resize(360, 740)
  expect not tab.overflows_horizontally(css(".chooser"))
}

test "a phone's chooser opens with the number field and the draws in view" {
  begun = each(0, 20)
  tab = sit_down()
  if begun > 0 {
    shelf = bitter_years()[..begun].map(year => play(year, [[]]))
    tab.store(:local, "career", save_of(Season(bitter_years()[begun]), shelf: shelf))
  }

  tab.resize(390, 844)
  open_chooser(tab)
  frame = tab.bounding_box(css(".chooser"))
  expect listed(tab).size == begun and frame.y >= 0.0 and frame.y + frame.height <= 844.0
  boxes = tab.bounding_boxes(css("[data-year=gentle], .lookup input, .draws button"))
  expect boxes.size == 5
  expect boxes.all(box => box.y >= frame.y and box.y + box.height <= frame.y + frame.height)
  expect not tab.overflows_horizontally(css(".chooser"))

  // The year that they cover can still be reached.
  tab.click(css("[data-year=frozen]"))
  expect on_desk(tab) == "Year 4 of 4"
}
