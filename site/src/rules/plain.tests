// A plain version of the game, for the other tests to compare with. It knows nothing of rolls or
// outlooks: each traveler has one stay in town, and two of them meet where their stays overlap.
import ./harvests { Blame, Harvest }
import ./playing { drawn_season, play, tried_years }
import ./season { Season }
import ./travelers { Traveler }
import ./years { Year }

// The weeks in which someone came in and went out. Winter's followers came in week 0.
pub data Stay { came: Int, left: Int }

// A week that's later than any season's last.
pub const not_yet = 99

pub fn Stay.covers(self, week: Int) -> Bool { @came <= week < @left }

pub fn Stay.weeks(self, last: Int) -> List<Int> {
  List.filled_by(last, i => i + 1).filter(week => @covers(week))
}

// Reads everyone's stay from the stamps of the past weeks, in the order of Traveler.all.
pub fn stays_in(season: Season) -> List<Stay> {
  Traveler.all.map(who => {
    var stay = Stay { came: not_yet, left: not_yet }
    if who.follows_winter and season.year().has(who) { stay.came = 0 }
    for i, week in season.past {
      if week.stamps.get(who) == :admit { stay.came = i + 1 }
      if week.stamps.get(who) == :expel { stay.left = i + 1 }
    }

    stay
  })
}

// Two travelers, and the fewest and most weeks that they may have without their chaperone.
pub data Terms {
  first: Traveler,
  second: Traveler,
  fewest: Int = 0,
  most: Int = not_yet,
  chaperone: Traveler? = none,
}

// This repeats the game's tables on purpose, so that a slip in those is noticed.
pub table to_meet(harvest: Harvest) -> Terms {
  :syrup    => Terms { first: :frost, second: :sunshine, fewest: 2 }
  :trout    => Terms { first: :snow, second: :sunshine, fewest: 1 }
  :wool     => Terms { first: :lambs, second: :evenings, fewest: 2 }
  :hay      => Terms { first: :rain, second: :sunshine, fewest: 2 }
  :honey    => Terms { first: :bees, second: :sunshine, fewest: 1 }
  :barley   => Terms { first: :seedlings, second: :mud, fewest: 2 }
  :apples   => Terms { first: :blossom, second: :bees, fewest: 2 }
  :potatoes => Terms { first: :frost, second: :mud, fewest: 1 }
  :cabbages => Terms { first: :wolf, second: :seedlings, fewest: 1 }
  :flour    => Terms { first: :wind, second: :rain, fewest: 1 }
  :weddings => Terms { first: :evenings, second: :blossom, fewest: 1 }
}

pub table to_part(harvest: Harvest) -> Terms {
  :syrup    => Terms { first: :frost, second: :rain, most: 0 }
  :trout    => Terms { first: :snow, second: :mud, most: 1 }
  :wool     => Terms { first: :wolf, second: :lambs, most: 0 }
  :hay      => Terms { first: :lambs, second: :mud, most: 1 }
  :honey    => Terms { first: :bees, second: :evenings, most: 0 }
  :barley   => Terms { first: :frost, second: :seedlings, most: 0, chaperone: :snow }
  :apples   => Terms { first: :frost, second: :blossom, most: 0 }
  :potatoes => Terms { first: :mud, second: :rain, most: 0, chaperone: :wind }
  :cabbages => Terms { first: :lambs, second: :seedlings, most: 2 }
  :flour    => Terms { first: :snow, second: :rain, most: 0 }
  :weddings => Terms { first: :wind, second: :blossom, most: 0 }
}

// Nobody is told of a chaperone who has no part in the year.
pub fn Terms.in_year(self, year: Year) -> Terms {
  Terms { ..self, chaperone: if @chaperone is some(who) and year.has(who) { who } else { none } }
}

pub table harvests_of(year: Year) -> List<Harvest> {
  :gentle         => [:syrup, :trout, :honey, :barley, :apples, :potatoes, :weddings]
  :early          => [:syrup, :trout, :wool, :honey, :barley, :apples, :potatoes, :cabbages, :weddings]
  :wet or :frozen => Harvest.all
  :numbered(_)    => Harvest.all.filter(harvest => year.has(to_meet(harvest).first) and year.has(to_meet(harvest).second))
}

// The weeks in which the two met, up to and including the last one given.
pub fn Terms.weeks(self, stays: [Stay], last: Int) -> List<Int> {
  var weeks = List<Int>()
  for week in 1..=last {
    is_watched = @chaperone is some(who) and stays[Int(who)].covers(week)
    if stays[Int(@first)].covers(week) and stays[Int(@second)].covers(week) and not is_watched {
      weeks.push(week)
    }
  }

  weeks
}

pub fn Terms.are_kept(self, stays: [Stay], last: Int) -> Bool {
  @fewest <= @weeks(stays, last).size <= @most
}

// The sentence in which a letter or the almanac should tell of these weeks. Two stays overlap in
// one run of weeks, which a chaperone can't split, since both chaperones are in town from the
// start.
pub fn Terms.told(self, weeks: [Int]) -> Text {
  pair = "{@first.title} and {@second.title}"
  alone = if @chaperone is some(who) { " without {who.title}" } else { "" }
  match weeks {
    [] => "{pair} never met."
    [only] => "{pair} met{alone} in week {only}."
    [one, other] => "{pair} met{alone} in weeks {one} and {other}."
    else => "{pair} met{alone} in weeks {weeks[0]} to {weeks[weeks.size - 1]}."
  }
}

// Every way to give the travelers stays that the visas and the gate allow, and that saves every
// harvest. It settles one traveler at a time, where the dancers settle one week at a time.
pub fn winning_plans(year: Year) -> List<List<Stay>> {
  var plans: List<List<Stay>> = [
    List.filled(Traveler.all.size, Stay { came: not_yet, left: not_yet }),
  ]
  var settled = List<Traveler>()
  for harvest in harvests_of(year) {
    for terms in [to_meet(harvest), to_part(harvest)] {
      for who in [terms.first, terms.second, terms.chaperone else terms.first] {
        if settled.has(who) { continue }
        settled.push(who)
        plans = plans.flat_map(plan => with_each_stay(year, plan, who))
      }

      plans.retain(plan => terms.are_kept(plan, year.week_count()))
    }
  }

  plans
}

fn with_each_stay(year: Year, plan: [Stay], who: Traveler) -> List<List<Stay>> {
  var found = List<List<Stay>>()
  for stay in possible_stays(year, who) {
    var longer: List<Stay> = plan
    longer[Int(who)] = stay
    if fits_gate(year, longer, stay.came) and fits_gate(year, longer, stay.left) {
      found.push(longer)
    }
  }

  found
}

fn possible_stays(year: Year, who: Traveler) -> List<Stay> {
  var arrivals: List<Int> = if who.follows_winter and year.has(who) { [0] } else { [not_yet] }
  if year.visa(who) is some(visa) {
    for week in visa.first..=visa.last { arrivals.push(week) }
  }

  var stays = List<Stay>()
  for came in arrivals {
    stays.push(Stay { came, left: not_yet })
    for left in came + 1..=year.week_count() { stays.push(Stay { came, left }) }
  }

  stays
}

fn fits_gate(year: Year, plan: [Stay], week: Int) -> Bool {
  week == 0
    or week == not_yet
    or plan.count(stay => stay.came == week or stay.left == week) <= year.gate_limit(week)
}

pub fn crossers_by_week(year: Year, plan: [Stay]) -> List<List<Traveler>> {
  List.filled_by(
    year.week_count(),
    i => Traveler.all.filter(who => plan[Int(who)].came == i + 1 or plan[Int(who)].left == i + 1),
  )
}

// Whether a plan has had just the crossings that these stays have, in the weeks up to the last.
pub fn begins_with(plan: [Stay], stays: [Stay], last: Int) -> Bool {
  for i, stay in stays {
    if min(plan[i].came, last + 1) != min(stay.came, last + 1) { return false }

    // Someone who was turned away from the queue can't come later.
    if stay.came == not_yet and stay.left <= last {
      if plan[i].came != not_yet { return false }
    } else if min(plan[i].left, last + 1) != min(stay.left, last + 1) {
      return false
    }
  }

  true
}

test "the game gives the same harvests as the plain version" (year: Year, seed: u32) {
  season = drawn_season(year, seed)
  (stays, last) = (stays_in(season), year.week_count())
  expect harvests.at_stake(year) == harvests_of(year)
  for harvest in harvests_of(year) {
    var expected = List<(Blame, List<Int>)>()
    for (blame, terms) in [
      (Blame.not_prevented, to_part(harvest)),
      (Blame.missed, to_meet(harvest)),
    ] {
      if not terms.are_kept(stays, last) { expected.push((blame, terms.weeks(stays, last))) }
    }

    expect harvest.outcome(season.rolls()).faults().map(fault => (fault.blame, fault.weeks))
      == expected
  }
}

expect years.old_four.map(years.ways_to_win) == [156, 68, 14, 7]

test "every plan that the plain search finds wins the game" {
  set_time_limit(120s)
  year = each(tried_years)
  plans = winning_plans(year)
  expect plans.size == years.ways_to_win(year)
  for plan in plans {
    season = play(year, crossers_by_week(year, plan))
    expect harvests.gathered(year, season.rolls()) == harvests_of(year)
    expect plans.count(other => begins_with(other, stays_in(season), year.week_count())) == 1
  }
}
