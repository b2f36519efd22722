// A clerk's whole season: the weeks that are past, and the one that's on the desk. This file plays
// it, comparisons.stet compares two, and stamp_book.stet saves and loads one.
import json { Json }
import ./meetings { is_ascending }
import ./travelers { Place, Roll, Stamp, Traveler }
import ./week { Week }
import ./years { Year }

part comparisons, stamp_book

pub type Season { pub readonly past: List<Week>, pub readonly current: Week }
  claim @past.size <= @current.year.week_count()
  // The weeks are numbered in order, and each begins with everyone where the last one left them.
  claim every i, week in @past { follows(@past, i, week) and week.year == @current.year }
  claim follows(@past, @past.size, @current)

fn follows(past: [Week], position: Size, week: Week) -> Bool {
  expected = if position == 0 { week.year.first_roll() } else { past[position - 1].after() }
  week.number == position + 1 and week.before == expected
}

pub fn Season.new(year: Year) -> Season {
  claim result.year() == year and result.past.is_empty() and result.current.stamps.size == 0

  Season { past: [], current: Week(year, 1, year.first_roll()) }
}

pub fn Season.year(self) -> Year { @current.year }

pub fn Season.weeks_left(self) -> Int { @year().week_count() - @past.size }

pub fn Season.is_over(self) -> Bool { @weeks_left() == 0 }

// Looking at a year doesn't begin it.
pub fn Season.is_begun(self) -> Bool { not @past.is_empty() or @current.stamps.size > 0 }

// Where a traveler is now. This week's stamps haven't moved anyone yet.
pub fn Season.place(self, who: Traveler) -> Place { @current.before.place(who) }

pub fn Season.all_in(self, place: Place) -> List<Traveler> {
  claim every who: Traveler {
    result.has(who) == (@year().has(who) and @place(who) == place)
  }

  @year().cast().filter(who => @place(who) == place)
}

pub fn Season.weeks_in_town(self, who: Traveler) -> List<Int> {
  claim every number in result { 1 <= number <= @past.size }
  claim every i, week in @past { result.has(i + 1) == (week.place(who) == :town) }
  claim is_ascending(result)

  @past.filter(week => week.place(who) == :town).map(week => week.number)
}

// Where everyone spent each of the past weeks.
pub fn Season.rolls(self) -> List<Roll> {
  claim result.size == @past.size
  claim every i, week in @past {
    every who: Traveler { result[i].place(who) == week.place(who) }
  }

  @past.map(week => week.after())
}

// A stamp replaces any that the traveler has already had this week.
pub fn Season.stamp(edit self, who: Traveler, stamp: Stamp) {
  spec from = old @place(who)
  spec is_open = old @past.size < old @year().week_count()
  spec has_visa =
    old @year().visa(who) is some(visa) and visa.first <= old @current.number <= visa.last
  spec has_room = old @current.crossers().size < old @year().gate_limit(old @current.number)
  spec is_repeat = old @current.stamps.get(who) == stamp

  // So even a full gate takes a Delay, a turning away from the queue, or a crosser's stamp again.
  claim succeeds
    == (is_open and match (from, stamp) {
      (:gone, _) | (:town, :admit) => false
      (_, :delay) | (:queue, :expel) => true
      (:queue, :admit) => has_visa and (has_room or is_repeat)
      (:town, :expel) => has_room or is_repeat
    })

  claim if fails { identical(self, old self) } else { @current.stamps.get(who) == stamp }
  claim only_stamp_differs(old self, self, who)

  @current.stamp(who, stamp)
}

// Takes back a traveler's stamp for this week.
pub fn Season.blot(edit self, who: Traveler) {
  claim not @current.stamps.has(who)
  claim only_stamp_differs(old self, self, who)

  @current.blot(who)
}

// Nobody has moved, no past week has changed, and everyone else has the stamp that they had.
spec fn only_stamp_differs(was: Season, now: Season, who: Traveler) -> Bool {
  identical(now.past, was.past) and now.year() == was.year() and every other: Traveler {
    now.place(other) == was.place(other)
      and (other == who or now.current.stamps.get(other) == was.current.stamps.get(other))
  }
}

// Carries out this week's stamps, and puts the next week on the desk.
pub fn Season.open_gate(edit self) {
  claim if old @is_over() {
    identical(self, old self)
  } else {
    identical(@past, old @past + [old @current])
      and every who: Traveler { @place(who) == old @current.place(who) }
  }

  // Nobody who has gone comes back, and nobody returns to the queue.
  claim every who: Traveler {
    if old @place(who) == :gone { @place(who) == :gone }
  }

  claim every who: Traveler {
    if @place(who) == :queue { old @place(who) == :queue }
  }

  // Nobody slips into town, or out of it, without the stamp for that.
  claim every who: Traveler {
    if old @place(who) != :town and @place(who) == :town { old @current.stamps.get(who) == :admit }
  }

  claim every who: Traveler {
    if old @place(who) == :town and @place(who) != :town { old @current.stamps.get(who) == :expel }
  }

  // Every stamp to admit or to expel is carried out.
  claim if not old @is_over() {
    every who, stamp in old @current.stamps {
      (stamp != :admit or @place(who) == :town) and (stamp != :expel or @place(who) == :gone)
    }
  }

  // Anyone else in the queue waits until their visa's last week is over, and then gives up.
  claim every who: Traveler {
    if old @place(who) == :queue and (old @current.stamps.get(who) else :delay) == :delay {
      @year().visa(who) is some(visa)
        and @place(who) == if old @current.number < visa.last { Place.queue } else { Place.gone }
    }
  }

  claim @year() == old @year()
  claim if not old @is_over() { @current.stamps.size == 0 }

  if @is_over() { return }
  next = Week(@year(), @current.number + 1, @current.after())
  @past.push(replace(edit @current, next))
}

pub fn Season.has_any_stamp(self) -> Bool { (@past + [@current]).any(week => week.stamps.size > 0) }

// Whether going back to this week would tear up any stamps.
pub fn Season.has_stamps_after(self, number: Int) -> Bool {
  (@past + [@current]).any(week => week.number > number and week.stamps.size > 0)
}

// Puts a past week back on the desk, with the stamps that it had.
pub fn Season.go_back(edit self, number: Int) {
  claim old @has_stamps_after(number) or every week in old (@past + [@current]) {
    week.stamps.size == 0 or (@past + [@current]).has(week)
  }

  claim if 1 <= number <= old @past.size {
    @current == (old @past)[number - 1] and @past == (old @past)[..number - 1]
  } else {
    identical(self, old self)
  }

  if not (1 <= number <= @past.size) { return }
  @current = @past[number - 1]
  @past.truncate(number - 1)
}

// Compare the town in any week of a season with the town in the week before, or at the start: no
// more have come or gone than that week's limit.
pub proof fn gate_held(season: Season, number: Int) {
  require 1 <= number <= season.past.size

  spec rolls = season.rolls()
  spec before = if number == 1 { season.year().first_roll() } else { rolls[number - 2] }
  claim Traveler.all.count(who => before.is_in_town(who) != rolls[number - 1].is_in_town(who))
    <= season.year().gate_limit(number)

  spec past_week = season.past[number - 1]
  week.gate_holds(past_week)
  count_same(
    Traveler.all,
    who => before.is_in_town(who) != rolls[number - 1].is_in_town(who),
    who => past_week.before.is_in_town(who) != (past_week.place(who) == :town),
  )
}

// Whatever the clerk did, the almanac never has someone still standing at the gate.
pub proof fn queue_ends_empty(season: Season, who: Traveler) {
  claim if season.past.size == season.year().week_count() { season.place(who) != :queue }
}
