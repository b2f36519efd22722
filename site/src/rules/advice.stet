// The dancers' advice, which comes from searching every way to play the rest of the season.
import ./harvests { Harvest, at_stake }
import ./meetings { Meeting }
import ./outlook { outlook_for }
import ./season { Season }
import ./travelers { Place, Roll, Traveler }
import ./week { Week }
import ./years { Year }

pub type Advice = send_through(List<Traveler>) | go_back(week: Int)

// All that the rest of a season depends on: where everyone is, and how long each pair has had.
data Position { week: Int, places: List<Place>, tallies: List<(Int, Int)> }

// Says who should cross this week for every harvest to be saved, keeping as many of the clerk's
// stamps as it can. If it's too late for that, it gives the latest week in which it wasn't.
pub fn advise(season: Season) -> Advice {
  var dead_ends = Set<Position>(), earlier = copy season
  if way_on(season, edit dead_ends) is some(crossers) { return :send_through(crossers) }
  for number in reverse 2..=season.past.size {
    earlier.go_back(number)
    if way_on(earlier, edit dead_ends) is not none { return :go_back(number) }
  }

  :go_back(1)
}

// Those who have been stamped in or out this week, though the advice is that they stay put.
pub fn wrongly_stamped(season: Season, crossers: [Traveler]) -> List<Traveler> {
  Traveler.all.filter(
    who => season.current.stamps.get(who) is some(:admit | :expel) and not crossers.has(who)
  )
}

fn unstamped(take season: Season) -> Season {
  for who in Traveler.all { season.blot(who) }
  season
}

// This week's crossers in some plan that saves every harvest, or none if there's no such plan.
fn way_on(season: Season, edit dead_ends: Set<Position>) -> List<Traveler>? {
  (year, rolls) = (season.year(), season.rolls())
  if at_stake(year).any(harvest => outlook_for(harvest, year, rolls).is_lost()) { return none }
  if season.is_over() { return some([]) }

  position = position_of(season)
  if dead_ends.has(position) { return none }
  for stamped in stampings(season) {
    var next = copy stamped
    next.open_gate()
    if way_on(next, edit dead_ends) is not none { return stamped.current.crossers() }
  }

  dead_ends.add(position)
  none
}

// Every choice of crossers that the gate accepts this week. Those that change the fewest of the
// clerk's stamps come first, and among them the smallest.
fn stampings(season: Season) -> List<Season> {
  var found: List<Season> = [unstamped(season)]
  for who in Traveler.all {
    more = found.filter_map(stamped => with_crosser(stamped, who))
    found.append(more)
  }

  found.sorted_by(
    stamped => (changes(season.current, stamped.current), stamped.current.stamps.size)
  )
}

// A Delay counts as no stamp.
fn changes(given: Week, advised: Week) -> Size {
  given.stamps.count((who, stamp) => stamp != :delay and advised.stamps.get(who) != stamp)
}

fn with_crosser(take season: Season, who: Traveler) -> Season? {
  season.stamp(who, if season.place(who) == :town { :expel } else { :admit }) catch _ {
    return none
  }

  season
}

fn position_of(season: Season) -> Position {
  rolls = season.rolls()
  tallies = at_stake(season.year()).map(harvest => {
    need = harvest.need()
    (
      Int(min(need.meeting.weeks(rolls).size, need.at_least)),
      Int(harvest.danger().meeting.weeks(rolls).size),
    )
  })

  Position { week: season.current.number, places: season.current.before.places, tallies }
}

// The search is right never to keep a stamp that turns someone away from the queue, since a harvest
// needs each of them in town.
pub proof fn whole_queue_is_needed(year: Year, who: Traveler) {
  require year.first_place(who) == :queue
  claim any harvest: Harvest {
    at_stake(year).has(harvest)
      and harvest.need().meeting.involves(who)
      and harvest.need().at_least > 0
  }
}

// The search is right to treat two seasons in one position as the same. They have the same week on
// the desk, and if they go on alike from there, each harvest is gathered in both or in neither.
pub proof fn position_is_enough(
  harvest: Harvest,
  mine: Season,
  yours: Season,
  my_rolls: [Roll],
  your_rolls: [Roll],
) {
  spec now = mine.past.size

  require mine.year() == yours.year() and position_of(mine) == position_of(yours)
  require at_stake(mine.year()).has(harvest)
  require now <= my_rolls.size and now <= your_rolls.size
  require identical(my_rolls[..now], mine.rolls()) and identical(your_rolls[..now], yours.rolls())
  require identical(my_rolls[now..], your_rolls[now..])

  claim mine.current.number == yours.current.number and mine.current.before == yours.current.before
  claim (harvest.outcome(my_rolls) is :good) == (harvest.outcome(your_rolls) is :good)

  spec at = at_stake(mine.year()).find(harvest) else 0
  prove position_of(mine).tallies[at] == position_of(yours).tallies[at]
  weeks_add_up(harvest.need().meeting, my_rolls, now)
  weeks_add_up(harvest.need().meeting, your_rolls, now)
  weeks_add_up(harvest.danger().meeting, my_rolls, now)
  weeks_add_up(harvest.danger().meeting, your_rolls, now)
}

proof fn weeks_add_up(meeting: Meeting, rolls: [Roll], now: Int) {
  require 0 <= now <= rolls.size
  claim meeting.weeks(rolls).size
    == meeting.weeks(rolls[..now]).size + meeting.weeks(rolls[now..]).size
}
