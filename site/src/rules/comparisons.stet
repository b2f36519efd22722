// The ways to compare two seasons, and when to use each.
//
// - `==` ignores the order of a week's stamps, which changes nobody's place. It's enough to tell
//   whether a move will do what the clerk saw that it would.
// - `is_same_as` minds that order too, as saves, links and the almanac do. Use it to tell whether a
//   season is saved, or has changed. Claims call it `is_copy_of`.
// - `has_stamps_to_lose` says whether replacing a season needs a yes. It doesn't if the other one
//   `carries_on_from` it, by being the same or having only been played further.
part of season

pub fn Season.is_same_as(self, other: Season) -> Bool {
  claim result == @is_copy_of(other)

  self == other
    and @current.in_order() == other.current.in_order()
    and @past.map(week => week.in_order()) == other.past.map(week => week.in_order())
}

// The same year at the same week, with everyone in the same place, and each week's stamps in the
// same order.
pub spec fn Season.is_copy_of(self, other: Season) -> Bool {
  @year() == other.year()
    and @past.size == other.past.size
    and is_copy_of_week(@current, other.current)
    and every i, week in @past { is_copy_of_week(week, other.past[i]) }
}

pub spec fn is_copy_of_week(week: Week, other: Week) -> Bool {
  week == other and week.stamps.entry_list() == other.stamps.entry_list()
}

pub fn Season.has_stamps_to_lose(self, other: Season) -> Bool {
  claim result or other.has_every_stamp_of(self)
  claim if not @is_begun() or identical(other, self) { not result }

  @has_any_stamp() and not other.carries_on_from(self)
}

// Whether this season has just the earlier one's past weeks, and then carries on from its desk.
fn Season.carries_on_from(self, earlier: Season) -> Bool {
  claim if result { @has_every_stamp_of(earlier) }
  claim if identical(self, earlier) { result }

  reached = earlier.past.size
  if @past.size < reached { return false }
  for i, week in earlier.past {
    if not (carries_on_from_week(@past[i], week) and @past[i].stamps.size == week.stamps.size) {
      return false
    }
  }

  carries_on_from_week(@past.get(reached) else @current, earlier.current)
}

// Whether a week was given the same stamps in the same order, and perhaps more after them.
fn carries_on_from_week(week: Week, earlier: Week) -> Bool {
  claim if result { has_every_stamp_of_week(week, earlier) }
  claim if identical(week, earlier) { result }

  week.in_order().starts_with(earlier.in_order())
}

// Each of the other season's stamps is in this one too, in the same week.
pub spec fn Season.has_every_stamp_of(self, other: Season) -> Bool {
  weeks = @past + [@current]
  every i, week in other.past + [other.current] {
    week.stamps.size == 0 or (i < weeks.size and has_every_stamp_of_week(weeks[i], week))
  }
}

spec fn has_every_stamp_of_week(week: Week, other: Week) -> Bool {
  every who, stamp in other.stamps { week.stamps.get(who) == stamp }
}
