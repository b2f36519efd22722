// The page's state, and everything that the clerk can do to it.
import widgets/dialog
import widgets/toasts
import ./notices { warn }
import ./rules/career { Change, Move }
import ./rules/grades { Grade }
import ./rules/season { Season }
import ./rules/years { Year }
import ./rules/travelers { Stamp, Traveler }
import ./save

// The gate stands open this long, so a double click can't spend two weeks.
const crossing_time = 1200ms

var called = Traveler.sunshine
var wants_almanac = false

pub live career = save.career
pub live season = @career.season()
pub live year = @season.year()
pub live week = @season.current
pub live rolls = @season.rolls()
pub live is_reading = @wants_almanac and @season.is_over()

// Another tab may have begun a year in which the traveler who was called has no part.
pub live at_desk = if @year.has(@called) { @called } else { first_to_queue(@year) }

fn first_to_queue(year: Year) -> Traveler {
  year.cast().first_where(who => not who.follows_winter) else panic("every year has a queue")
}

pub fn call(who: Traveler) { @called = who }

pub fn call_next() {
  present = @year.cast().filter(who => @season.place(who) != :gone)
  @called = present.first_where(who => Int(who) > Int(@at_desk)) else present.first() else return
}

fn make(move: Move) { _ = save.change(:play(@season, move)) }

pub fn stamp(choice: Stamp) { make(:stamp(@at_desk, choice)) }

pub fn blot(who: Traveler) { make(:blot(who)) }

pub action open_gate() {
  skip if running

  @wants_almanac = false
  make(:open_gate)
  if @season.all_in(:queue).first_where(who => @week.has_visa(who)) is some(who) {
    @called = who
  } else if @season.place(@at_desk) == :gone {
    call_next()
  }

  await sleep(crossing_time)
}

pub fn open_almanac() { @wants_almanac = true }

pub fn close_almanac() { @wants_almanac = false }

pub action go_back(number: Int) {
  skip if running

  // The question is about the stamps on the screen, so it's asked before the tab catches up.
  if not @season.has_stamps_after(number) {
    make(:go_back(number))
    return
  }

  var earlier = copy @season
  earlier.go_back(number)
  _ = await ask_first("Tear up the stamps after week {number}?", :tear_up(@season, earlier))
}

pub fn turn_to(chosen: Year) { _ = save.change(:turn_to(chosen)) }

// Puts a season from a link on the desk, or opens its almanac if it's over.
pub action bring(brought: Season) {
  skip if running

  linked = brought.year()
  is_brought = save.change(:bring(brought))
    or await ask_first(
      "Tear up the stamps of {linked.title()}?",
      :tear_up(@career.season_of(linked), brought),
      detail: "This browser has stamps of its own in that year, and the link’s would replace them.",
    )
  if is_brought { @wants_almanac = brought.is_over() }
}

// Turns to a numbered year that hasn't been begun, and says whether there was one.
pub fn draw(grade: Grade) -> Bool {
  left = save.latest().left_to_draw(grade)
  if left.is_empty() {
    toasts.show("There’s no other {grade.name} year left to begin.")
    return false
  }

  turn_to(left[Random.below(left.size)])
  true
}

pub action start_over() {
  skip if running

  _ = await ask_first("Tear up the stamps of {@year.title()}?", :start_over(@season))
}

// Makes a change that tears up stamps if the clerk says yes, and says whether it was made.
fn ask_first(question: Str, take change: Change, detail: Str = "") -> Bool {
  is_agreed = await dialog.confirm(
    question,
    detail: detail,
    accept: "Tear them up",
    decline: "Keep them",
    is_destructive: true,
  )
  if not is_agreed { return false }
  if save.change(change) { return true }
  warn("Nothing was torn up, since another tab has changed {change.year().title()}.")
  false
}
