// Helpers that play seasons for the other tests.
import random
import ./advice { advise }
import ./season { Season, StampBook }
import ./travelers { Stamp, Traveler }
import ./years { Year }

// The slower tests try the old four, and numbered years that are unlike them. 1535 lacks both
// chaperones and has no winter harvest, 1650 lacks Sunshine, and both freeze. Everyone comes in
// 1742.
pub const tried_years: List<Year> =
  years.old_four + [Year.numbered(1535), Year.numbered(1650), Year.numbered(1742)]

// Stamps someone to cross: in if they're queuing, and out if they're in town.
pub fn send_through(edit season: Season, who: Traveler) {
  season.stamp(who, if season.place(who) == :town { :expel } else { :admit })
}

pub fn a_week_on(take season: Season, crossers: [Traveler]) -> Season {
  for who in crossers { send_through(edit season, who) }

  season.open_gate()
  season
}

// Sends each week's travelers through the gate.
pub fn play(year: Year, weeks: List<List<Traveler>>) -> Season {
  var season = Season(year)
  for crossers in weeks { season = a_week_on(season, crossers) }

  season
}

// Tries any stamps at all, and carries on past those that are refused.
pub fn muddle_through(year: Year, weeks: List<List<(Traveler, Stamp)>>) -> Season {
  var season = Season(year)
  for stamps in weeks {
    for (who, stamp) in stamps {
      season.stamp(who, stamp) catch _ { continue }
    }

    season.open_gate()
  }

  season
}

// These stamps as a save would have them, whether or not the rules allow them.
pub fn book_of(
  year: Year,
  past: List<List<(Traveler, Stamp)>>,
  current: List<(Traveler, Stamp)> = [],
) -> StampBook {
  StampBook {
    year,
    past: past.map(stamps => Map.of(stamps, entry => entry)),
    current: Map.of(current, entry => entry),
  }
}

// A whole season, which keeps to a perfect plan for some weeks and then stamps by chance. Stamps
// that are all drawn at random would seldom get a year's later meetings to happen.
pub fn drawn_season(year: Year, seed: Int) -> Season {
  var rng = random.new(seed)
  var season = play(year, perfect_plan(year)[..max(0, rng.between(-3, year.week_count()))])
  while not season.is_over() {
    var cast = year.cast()
    rng.shuffle(edit cast)
    for who in cast {
      stamp = match (season.place(who), rng.below(20)) {
        (:queue, 0..=11) => Stamp.admit
        (:queue, 12) | (:town, 0..=2) => Stamp.expel
        (_, 19) => Stamp.delay
        else => continue
      }

      season.stamp(who, stamp) catch _ { continue }
    }

    season.open_gate()
  }

  season
}

// The season with no stamps from this week on.
pub fn reopened(take season: Season, number: Int) -> Season {
  season.go_back(number)
  for who in Traveler.all { season.blot(who) }
  season
}

// One way to bring in every harvest. The old four's were found by a separate search, outside this
// program.
pub table perfect_plan(year: Year) -> List<List<Traveler>> {
  :gentle      => [[:sunshine], [:mud], [:frost, :snow], [:blossom, :seedlings], [:evenings, :bees], []]
  :early       => [[:seedlings], [:wolf, :sunshine], [:lambs, :mud], [:frost, :snow], [:lambs, :blossom], [:evenings, :bees], []]
  :wet         => [[:sunshine], [:snow, :mud], [:frost, :rain], [:seedlings], [:wolf, :lambs], [:mud, :wind, :blossom], [:evenings, :lambs, :bees], []]
  :frozen      => [[:seedlings], [:wolf, :lambs, :sunshine], [], [:lambs, :mud], [:frost, :snow, :rain], [:mud, :wind, :blossom], [:evenings, :bees], []]
  :numbered(_) => dancers_plan(year)
}

pub fn dancers_plan(year: Year) -> List<List<Traveler>> {
  var plan = List<List<Traveler>>()
  for _ in 0..year.week_count() {
    :send_through(crossers) = advise(play(year, plan)) else panic("the advice led to a dead end")
    plan.push(crossers)
  }

  plan
}

// The Year 1742 in week 3, with stamps of every kind and one on the desk.
pub fn half_played() -> Season {
  var season = muddle_through(:numbered(1742), [
    [(:seedlings, :admit), (:sunshine, :admit), (:mud, :delay)],
    [(:wolf, :expel), (:mud, :admit)],
  ])
  season.stamp(:frost, :expel)
  season
}

// A whole season in which everyone who hasn't gone is delayed every week. No season of that year
// has more stamps, unless it admits someone.
pub fn all_delayed(year: Year) -> Season {
  muddle_through(year, List.filled(year.week_count(), Traveler.all.map(who => (who, Stamp.delay))))
}
