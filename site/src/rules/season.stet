// A clerk's whole season: the weeks that are past, and the one that's on the desk.
import json { Json }
import ./travelers { Place, Roll, Stamp, Traveler }
import ./week { Week }
import ./years { Year }

pub type Season { pub readonly past: List<Week>, pub readonly current: Week }
  claim @past.size <= @current.year.week_count()
  // The weeks are numbered in order, and each begins with everyone where the last one left them.
  claim every i, week in @past { follows(@past, i, week) and week.year == @current.year }
  claim follows(@past, @past.size, @current)

fn follows(past: [Week], position: Size, week: Week) -> Bool {
  expected = if position == 0 { week.year.first_roll() } else { past[position - 1].after() }
  week.number == position + 1 and week.before == expected
}

pub fn Season.new(year: Year) -> Season {
  Season { past: [], current: Week(year, 1, year.first_roll()) }
}

pub fn Season.year(self) -> Year { @current.year }

pub fn Season.weeks_left(self) -> Int { @year().week_count() - @past.size }

pub fn Season.is_over(self) -> Bool { @weeks_left() == 0 }

// Where a traveler is now. This week's stamps haven't moved anyone yet.
pub fn Season.place(self, who: Traveler) -> Place { @current.before.place(who) }

pub fn Season.all_in(self, place: Place) -> List<Traveler> {
  @year().cast().filter(who => @place(who) == place)
}

pub fn Season.weeks_in_town(self, who: Traveler) -> List<Int> {
  @past.filter(week => week.place(who) == :town).map(week => week.number)
}

// Where everyone spent each of the past weeks.
pub fn Season.rolls(self) -> List<Roll> {
  claim result.size == @past.size
  claim every i, week in @past {
    every who: Traveler { result[i].place(who) == week.place(who) }
  }

  @past.map(week => week.after())
}

pub fn Season.stamp(edit self, who: Traveler, stamp: Stamp) { @current.stamp(who, stamp) }

pub fn Season.blot(edit self, who: Traveler) { @current.blot(who) }

// Carries out this week's stamps, and puts the next week on the desk.
pub fn Season.open_gate(edit self) {
  claim if old @is_over() {
    identical(self, old self)
  } else {
    @past == old @past + [old @current]
      and every who: Traveler { @place(who) == old @current.place(who) }
  }

  // Nobody who has gone comes back, and nobody returns to the queue.
  claim every who: Traveler {
    if old @place(who) == :gone { @place(who) == :gone }
  }

  claim every who: Traveler {
    if @place(who) == :queue { old @place(who) == :queue }
  }

  // Nobody slips into town, or out of it, without the stamp for that.
  claim every who: Traveler {
    if old @place(who) != :town and @place(who) == :town { old @current.stamps.get(who) == :admit }
  }

  claim every who: Traveler {
    if old @place(who) == :town and @place(who) != :town { old @current.stamps.get(who) == :expel }
  }

  // Every stamp to admit or to expel is carried out.
  claim if not old @is_over() {
    every who, stamp in old @current.stamps {
      (stamp != :admit or @place(who) == :town) and (stamp != :expel or @place(who) == :gone)
    }
  }

  // Anyone else in the queue waits until their visa's last week is over, and then gives up.
  claim every who: Traveler {
    if old @place(who) == :queue and (old @current.stamps.get(who) else :delay) == :delay {
      @year().visa(who) is some(visa)
        and @place(who) == if old @current.number < visa.last { Place.queue } else { Place.gone }
    }
  }

  claim @year() == old @year()
  claim if not old @is_over() { @current.stamps.size == 0 }

  if @is_over() { return }
  next = Week(@year(), @current.number + 1, @current.after())
  @past.push(replace(edit @current, next))
}

// Puts a past week back on the desk, with the stamps that it had.
pub fn Season.go_back(edit self, number: Int) {
  claim if 1 <= number <= old @past.size {
    @current == (old @past)[number - 1] and @past == (old @past)[..number - 1]
  } else {
    identical(self, old self)
  }

  if not (1 <= number <= @past.size) { return }
  @current = @past[number - 1]
  @past.truncate(number - 1)
}

// Whatever the clerk did, the almanac never has someone still standing at the gate.
pub proof fn queue_ends_empty(season: Season, who: Traveler) {
  claim if season.past.size == season.year().week_count() { season.place(who) != :queue }
}

// A season is saved as its stamps alone. Loading plays them again, so a save can't break the rules.
pub data StampBook is Json {
  year: Year,
  past: List<Map<Traveler, Stamp>>,
  current: Map<Traveler, Stamp>,
}

pub Season is StandIn {
  fn stand_in(self) -> StampBook {
    StampBook { year: @year(), past: @past.map(week => week.stamps), current: @current.stamps }
  }

  fn from_stand_in(take book: StampBook) -> Season? {
    replay(book) catch _ { none }
  }
}

fn replay(book: StampBook) -> Season {
  var season = Season(book.year)
  for stamps in book.past {
    for who, stamp in stamps { season.stamp(who, stamp) }
    season.open_gate()
  }

  for who, stamp in book.current { season.stamp(who, stamp) }
  season
}
