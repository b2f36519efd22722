// What each harvest needs, what spoils it, and how it turned out.
import ./meetings { Meeting, is_ascending }
import ./travelers { Roll, Traveler }
import ./years { Year }

pub table Harvest | title: Str | month: Str {
  syrup           | "Syrup"    | "March"
  trout           | "Trout"    | "April"
  wool            | "Wool"     | "May"
  hay             | "Hay"      | "June"
  honey           | "Honey"    | "July"
  barley          | "Barley"   | "August"
  apples          | "Apples"   | "September"
  potatoes        | "Potatoes" | "October"
  cabbages        | "Cabbages" | "November"
  flour           | "Flour"    | "December"
  weddings        | "Weddings" | "January"
}

pub data Need { meeting: Meeting, at_least: Size }
pub data Danger { meeting: Meeting, at_most: Size }

pub fn Harvest.need(self) -> Need {
  (first, second, at_least) = need_of(self)
  Need { meeting: Meeting { first, second }, at_least }
}

pub fn Harvest.danger(self) -> Danger {
  (first, second, at_most, chaperone) = danger_of(self)
  Danger { meeting: Meeting { first, second, chaperone }, at_most }
}

// The two who have to meet, and for how many weeks.
table need_of(harvest: Harvest) -> (Traveler, Traveler, Size) {
  :syrup    => (:frost, :sunshine, 2)
  :trout    => (:snow, :sunshine, 1)
  :wool     => (:lambs, :evenings, 2)
  :hay      => (:rain, :sunshine, 2)
  :honey    => (:bees, :sunshine, 1)
  :barley   => (:seedlings, :mud, 2)
  :apples   => (:blossom, :bees, 2)
  :potatoes => (:frost, :mud, 1)
  :cabbages => (:wolf, :seedlings, 1)
  :flour    => (:wind, :rain, 1)
  :weddings => (:evenings, :blossom, 1)
}

// The two who shouldn't meet, the weeks that they can get away with, and who makes them harmless.
table danger_of(harvest: Harvest) -> (Traveler, Traveler, Size, Traveler?) {
  :syrup    => (:frost, :rain, 0, none)
  :trout    => (:snow, :mud, 1, none)
  :wool     => (:wolf, :lambs, 0, none)
  :hay      => (:lambs, :mud, 1, none)
  :honey    => (:bees, :evenings, 0, none)
  :barley   => (:frost, :seedlings, 0, :snow)
  :apples   => (:frost, :blossom, 0, none)
  :potatoes => (:mud, :rain, 0, :wind)
  :cabbages => (:lambs, :seedlings, 2, none)
  :flour    => (:snow, :rain, 0, none)
  :weddings => (:wind, :blossom, 0, none)
}

// A year is judged on the harvests whose two travelers both come that year.
pub fn at_stake(year: Year) -> List<Harvest> {
  claim every harvest: Harvest {
    result.has(harvest)
      == (year.first_place(harvest.need().meeting.first) != :gone
        and year.first_place(harvest.need().meeting.second) != :gone)
  }

  claim has_no_repeats(result)

  Harvest.all.filter(harvest => can_happen(harvest.need().meeting, year))
}

spec fn has_no_repeats(harvests: [Harvest]) -> Bool {
  every later in 0..harvests.size {
    every earlier in 0..later { harvests[earlier] != harvests[later] }
  }
}

pub fn can_happen(meeting: Meeting, year: Year) -> Bool {
  year.has(meeting.first) and year.has(meeting.second)
}

// The meeting as the page should tell it, with no word of a chaperone who doesn't come that year.
pub fn as_told(meeting: Meeting, year: Year) -> Meeting {
  has_chaperone = meeting.chaperone is some(who) and year.has(who)
  if has_chaperone { meeting } else { Meeting { ..meeting, chaperone: none } }
}

pub type Blame = missed | not_prevented

// A meeting that cost a harvest, with the weeks in which it did happen.
pub type Fault {
  pub readonly key blame: Blame,
  pub readonly meeting: Meeting,
  pub readonly weeks: List<Int>,
}
  claim is_ascending(@weeks)

// There's no way to write a failure that doesn't name a meeting.
pub type Outcome = good | failed(cause: Fault, also: Fault?)

pub fn Outcome.faults(self) -> List<Fault> {
  match self {
    :good => []
    :failed(cause, none) => [cause]
    :failed(cause, some(also)) => [cause, also]
  }
}

spec fn times(meeting: Meeting, rolls: [Roll]) -> Int {
  rolls.count(roll => meeting.happens_in(roll))
}

pub fn Harvest.outcome(self, rolls: [Roll]) -> Outcome {
  spec was_missed = times(@need().meeting, rolls) < @need().at_least
  spec was_spoiled = times(@danger().meeting, rolls) > @danger().at_most
  claim (result is :good) == (not was_missed and not was_spoiled)

  // Each meeting that's to blame is named once, with its weeks, and no other is.
  claim result.faults().size == Int(was_missed) + Int(was_spoiled)
  claim was_missed == any fault in result.faults() { fault.blame == :missed }
  claim was_spoiled == any fault in result.faults() { fault.blame == :not_prevented }
  claim every fault in result.faults() {
    fault.meeting == (if fault.blame == :missed { @need().meeting } else { @danger().meeting })
      and fault.weeks == fault.meeting.weeks(rolls)
  }

  (need, danger) = (@need(), @danger())
  missed = Fault { blame: :missed, meeting: need.meeting, weeks: need.meeting.weeks(rolls) }
  clash = Fault {
    blame: :not_prevented,
    meeting: danger.meeting,
    weeks: danger.meeting.weeks(rolls),
  }

  match (missed.weeks.size < need.at_least, clash.weeks.size > danger.at_most) {
    (false, false) => :good
    (true, false) => :failed(missed, none)
    (false, true) => :failed(clash, none)
    (true, true) => :failed(clash, missed)
  }
}

pub fn gathered(year: Year, rolls: [Roll]) -> List<Harvest> {
  claim every harvest: Harvest {
    result.has(harvest) == (at_stake(year).has(harvest) and harvest.outcome(rolls) is :good)
  }

  claim has_no_repeats(result)

  // Each point that the score falls short is a harvest with a meeting to name.
  claim at_stake(year).size - result.size
    == at_stake(year).count(harvest => not harvest.outcome(rolls).faults().is_empty())

  at_stake(year).filter(harvest => harvest.outcome(rolls) is :good)
}

// These are the injustices that a player would mind, whatever the tables above say.
pub proof fn is_fair(harvest: Harvest, rolls: [Roll]) {
  // Nobody is blamed for a meeting that never took place.
  claim every fault in harvest.outcome(rolls).faults() {
    if fault.blame == :not_prevented { not fault.weeks.is_empty() }
  }

  // Nothing grows for a clerk who lets none of Spring's followers in.
  claim if harvest.outcome(rolls) is :good {
    any roll in rolls {
      any who: Traveler { not who.follows_winter and roll.is_in_town(who) }
    }
  }
}

// If a harvest's two meetings fell in the same weeks of two seasons, it turned out the same,
// whatever else differed between them.
pub proof fn only_overlaps_matter(harvest: Harvest, mine: [Roll], yours: [Roll]) {
  require harvest.need().meeting.weeks(mine) == harvest.need().meeting.weeks(yours)
  require harvest.danger().meeting.weeks(mine) == harvest.danger().meeting.weeks(yours)
  claim harvest.outcome(mine) == harvest.outcome(yours)
}
