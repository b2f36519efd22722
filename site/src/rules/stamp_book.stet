// A season is saved as its stamps alone. Loading plays them again, so a save can't break the rules.
part of season

pub data StampBook is Json {
  year: Year,
  past: List<Map<Traveler, Stamp>>,
  current: Map<Traveler, Stamp>,
}

pub Season is StandIn {
  fn stand_in(self) -> StampBook {
    StampBook { year: @year(), past: @past.map(week => week.stamps), current: @current.stamps }
  }

  fn from_stand_in(take book: StampBook) -> Season? {
    (season, is_whole) = book.replay()
    if is_whole { season } else { none }
  }
}

// Plays the stamps again, and says whether they were all taken. If one is refused, the season stops
// at that stamp's week, with no stamps in it.
pub fn StampBook.replay(self) -> (Season, Bool) {
  spec weeks = @past + [@current]
  spec season = result.0
  spec kept = season.past.size

  claim season.year() == @year and kept <= @past.size
  claim every i, week in season.past { week.stamps == weeks[i] }
  claim every i, week in season.past { week.in_order() == weeks[i].entry_list() }

  // A book that's called whole has lost no week of the season, and no stamp.
  claim if result.1 {
    kept == min(@past.size, @year.week_count())
      and season.current.stamps == weeks[kept]
      and season.current.in_order() == weeks[kept].entry_list()
      and every later in kept + 1..weeks.size { weeks[later].size == 0 }
  }

  // Any other stops only at stamps that break a rule.
  claim if not result.1 {
    season.current.stamps.size == 0
      and if season.is_over() {
        any later in kept..weeks.size { weeks[later].size > 0 }
      } else {
        not season.current.allows(weeks[kept])
      }
  }

  var played = Season(@year)
  for done, stamps in @past {
    invariant played.year() == @year and played.current.stamps.size == 0
    invariant played.past.size == min(done, @year.week_count())

    // Each week so far has been played as it was written, or is an empty one after the season's
    // end.
    invariant every i, week in played.past { week.stamps == @past[i] }
    invariant every later in played.past.size..done { @past[later].size == 0 }

    played.current = played.current.with_stamps(stamps) else return (played, false)
    played.open_gate()
  }

  played.current = played.current.with_stamps(@current) else return (played, false)
  (played, true)
}

// Whether this book has just the season's stamps, in their order.
pub spec fn StampBook.records(self, season: Season) -> Bool {
  @year == season.year()
    and @past.size == season.past.size
    and @current.entry_list() == season.current.stamps.entry_list()
    and every i, stamps in @past { stamps.entry_list() == season.past[i].stamps.entry_list() }
}

// Playing a season's own stamps again gives that season.
pub proof fn replay_is_exact(book: StampBook, original: Season) {
  require book.records(original)
  claim if book.replay() returns played { played.0.is_copy_of(original) }

  if book.replay() returns played {
    spec season = played.0
    spec kept = season.past.size
    prove every i in 0..book.past.size { book.past[i] == original.past[i].stamps }

    week.same_entries(book.current, original.current.stamps)
    prove every i in 0..kept { season.past[i].stamps == original.past[i].stamps }
    prove every i in 0..=kept { week_at(season, i).before == week_at(original, i).before } by {
      same_stamps_lead_to_same_places(season, original, i)
    }

    prove season.current.before == week_at(original, kept).before

    // So the replay can't have stopped at a stamp that it refused.
    week.allows_its_own(week_at(original, kept), season.current, (book.past + [book.current])[kept])
    prove played.1
  }
}

spec fn week_at(season: Season, position: Int) -> Week {
  if 0 <= position < season.past.size { season.past[position] } else { season.current }
}

proof fn same_stamps_lead_to_same_places(a: Season, b: Season, count: Int) {
  require a.year() == b.year() and 0 <= count <= a.past.size and count <= b.past.size
  require every i in 0..count { a.past[i].stamps == b.past[i].stamps }
  claim week_at(a, count).before == week_at(b, count).before

  if count > 0 {
    same_stamps_lead_to_same_places(a, b, count - 1)
    prove every who: Traveler { a.past[count - 1].place(who) == b.past[count - 1].place(who) }
    prove a.past[count - 1].after() == b.past[count - 1].after()
  }
}
