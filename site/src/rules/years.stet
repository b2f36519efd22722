// The years that can be played: the old four, and the numbered ones of the annals. They differ in
// who comes, when their papers are good, and how many the gate lets through.
import ./annals { Number, charter_of, first_number, last_number }
import ./grades { Grade, Ways, grade_for }
import ./travelers { Place, Roll, Traveler }

pub type Year = gentle | early | wet | frozen | numbered(Number)

pub const old_four: List<Year> = [:gentle, :early, :wet, :frozen]

// These are in number order.
pub fn numbered_years() -> List<Year> {
  claim every year: Year { result.has(year) == (year is :numbered(_)) }

  all = List.filled_by(last_number - first_number + 1, i => Year.numbered(first_number + i))
  prove every year: Year {
    if year is :numbered(number) { all[number - first_number] == year }
  }

  all
}

pub fn all_years() -> List<Year> {
  claim every year: Year { result.has(year) }

  old_four + numbered_years()
}

// Reads a year's four digits, and nothing else.
pub fn read_numbered(text: Str) -> Year? {
  if text.size != 4 { return none }
  Year.numbered(try Number.of(try text.parse_digits(10)))
}

// A save or a link calls a year by its name.
pub fn Year.name(self) -> Text {
  match self {
    :gentle => "gentle"
    :early => "early"
    :wet => "wet"
    :frozen => "frozen"
    :numbered(number) => "{number}"
  }
}

pub Year is Shown, FromText {
  fn text(self) -> Text { @name() }

  fn read(text: Str) -> Year? {
    old_four.first_where(year => year.name() == text) else read_numbered(text)
  }
}

pub fn Year.title(self) -> Text {
  match self {
    :gentle => "The Gentle Year"
    :early => "The Year of Early Shoots"
    :wet => "The Wet Year"
    :frozen => "The Year the Gate Froze"
    :numbered(number) => "The Year {number}"
  }
}

// The weeks in which one of Spring's followers may be admitted.
pub data Visa { first: Int, last: Int }

pub table gate_limits(year: Year) -> List<Size> {
  :gentle           => [2, 2, 2, 2, 3, 2]
  :early            => [2, 2, 2, 2, 2, 2, 2]
  :wet              => [1, 2, 2, 2, 3, 3, 3, 1]
  :frozen           => [2, 3, 0, 2, 3, 3, 2, 2]
  :numbered(number) => charter_of(number).limits
}

table visa_weeks(year: Year, who: Traveler) -> (Int, Int)? {
  :gentle           | :sunshine  => (1, 4)
  :gentle           | :mud       => (1, 4)
  :gentle           | :seedlings => (2, 5)
  :gentle           | :blossom   => (1, 4)
  :gentle           | :bees      => (3, 6)
  :early            | :sunshine  => (1, 3)
  :early            | :mud       => (2, 4)
  :early            | :seedlings => (1, 1)
  :early            | :lambs     => (2, 4)
  :early            | :blossom   => (3, 5)
  :early            | :bees      => (4, 6)
  :wet              | :sunshine  => (1, 3)
  :wet              | :mud       => (1, 4)
  :wet              | :seedlings => (4, 6)
  :wet              | :rain      => (1, 3)
  :wet              | :lambs     => (3, 6)
  :wet              | :blossom   => (3, 7)
  :wet              | :bees      => (5, 8)
  :frozen           | :sunshine  => (2, 5)
  :frozen           | :mud       => (2, 5)
  :frozen           | :seedlings => (1, 4)
  :frozen           | :rain      => (4, 7)
  :frozen           | :lambs     => (1, 3)
  :frozen           | :blossom   => (5, 6)
  :frozen           | :bees      => (5, 7)
  :numbered(number) | _          => charter_of(number).visa_weeks(who)
  _                 | _          => none
}

table is_wintering(year: Year, who: Traveler) -> Bool {
  :numbered(number)         | _                            => charter_of(number).is_wintering(who)
  _                         | :frost or :snow or :evenings => true
  :early or :wet or :frozen | :wolf                        => true
  :wet or :frozen           | :wind                        => true
  _                         | _                            => false
}

pub table ways_to_win(year: Year) -> Ways {
  :gentle           => 156
  :early            => 68
  :wet              => 14
  :frozen           => 7
  :numbered(number) => charter_of(number).ways
}

pub fn Year.grade(self) -> Grade { grade_for(ways_to_win(self)) }

pub fn Year.week_count(self) -> Size { gate_limits(self).size }

// Weeks count from 1. The gate is shut outside the season.
pub fn Year.gate_limit(self, week: Int) -> Size {
  claim every i, limit in gate_limits(self) {
    if week == i + 1 { result == limit }
  }

  claim if week < 1 or week > gate_limits(self).size { result == 0 }

  if 1 <= week <= @week_count() { gate_limits(self)[week - 1] } else { 0 }
}

pub fn Year.visa(self, who: Traveler) -> Visa? {
  claim (result is none) == (visa_weeks(self, who) is none)
  claim if result is some(visa) { visa_weeks(self, who) == (visa.first, visa.last) }

  // No visa outlasts the season, or is good only while the gate is shut.
  claim if result is some(visa) {
    1 <= visa.first <= visa.last <= @week_count()
      and any week in visa.first..=visa.last { @gate_limit(week) > 0 }
  }

  (first, last) = try visa_weeks(self, who)
  prove 1 <= first <= last <= @week_count()
  prove @gate_limit(first) > 0
  Visa { first, last }
}

// The weeks in which someone who is still in the queue may be admitted. A visa is no use while the
// gate is frozen shut.
pub fn Year.weeks_to_admit(self, who: Traveler) -> List<Int> {
  claim every week: Int {
    result.has(week)
      == (@visa(who) is some(visa) and visa.first <= week <= visa.last and @gate_limit(week) > 0)
  }

  visa = @visa(who) else return []
  var weeks = List<Int>()
  for week in visa.first..=visa.last {
    if @gate_limit(week) > 0 { weeks.push(week) }
  }

  weeks
}

// A traveler who has no part in this year is gone from the start.
pub fn Year.first_place(self, who: Traveler) -> Place {
  claim (result == :queue) == (@visa(who) is not none)
  claim if who.follows_winter { result != :queue } else { result != :town }

  if is_wintering(self, who) { :town } else if @visa(who) is none { :gone } else { :queue }
}

pub fn Year.first_roll(self) -> Roll {
  claim every who: Traveler { result.place(who) == @first_place(who) }

  Roll { places: Traveler.all.map(who => @first_place(who)) }
}

pub fn Year.has(self, who: Traveler) -> Bool { @first_place(who) != :gone }

pub fn Year.cast(self) -> List<Traveler> {
  claim every who: Traveler { result.has(who) == (@first_place(who) != :gone) }

  Traveler.all.filter(who => @has(who))
}

pub fn Year.next(self) -> Year? { old_four.get((try old_four.find(self)) + 1) }
