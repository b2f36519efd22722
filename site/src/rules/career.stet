// The season on the desk, and those of other years that have been put aside.
import json { Json }
import ./grades { Grade }
import ./season { Season, StampBook }
import ./travelers { Stamp, Traveler }
import ./years { Year, all_years, numbered_years }

// Other files can't write the fields, so a season changes only in the ways below.
pub type Career { pub readonly season: Season, shelf: List<Season> = [] }
pub Career is Json { is_saved = true }

pub type Move = stamp(Traveler, Stamp) | blot(Traveler) | open_gate | go_back(week: Int)

// All that the page can do to a career.
pub type Change =
  | play(shown: Season, move: Move)
  | turn_to(Year)
  | bring(Season)
  | tear_up(asked_about: Season, replacement: Season)

pub fn Career.new() -> Career { Career { season: Season(:gentle) } }

pub fn Career.season_of(self, year: Year) -> Season {
  claim result.year() == year
  claim if @season.year() == year {
    identical(result, @season)
  } else if any season in @shelf { season.year() == year } {
    any season in @shelf { identical(result, season) }
  } else {
    result.past.is_empty() and result.current.stamps.size == 0
  }

  if @season.year() == year { return @season }
  @shelf.first_where(season => season.year() == year) else Season(year)
}

// This career with newer seasons in place of its own, and perhaps another year on the desk.
pub fn Career.overlaid(self, newer: [Season], desk: Year?) -> Career {
  claim result.season.year() == (desk else @season.year())
  claim every year: Year {
    identical(
      result.season_of(year),
      newer.first_where(season => season.year() == year) else @season_of(year),
    )
  }

  year = desk else @season.year()
  season = newer.first_where(other => other.year() == year) else @season_of(year)
  Career { season, shelf: newer + [@season] + @shelf }
}

// The numbered years that have been begun, in number order.
pub fn Career.begun_numbered(self) -> List<Year> {
  claim every year: Year {
    result.has(year) == (year is :numbered(_) and @season_of(year).is_begun())
  }

  numbered_years().filter(year => @season_of(year).is_begun())
}

// The years that asking for a grade may draw.
pub fn Career.left_to_draw(self, grade: Grade) -> List<Year> {
  claim every year: Year {
    result.has(year)
      == (year is :numbered(_)
        and year.grade() == grade
        and year != @season.year()
        and not @season_of(year).is_begun())
  }

  numbered_years().filter(
    year => year.grade() == grade and year != @season.year() and not @season_of(year).is_begun()
  )
}

pub fn Career.apply(edit self, change: Change) {
  // Nothing that's done in one year changes another year's stamps.
  claim every year: Year {
    identical(@season_of(year), old @season_of(year)) or match change {
      :play(shown, _) => year == shown.year() and year == old @season.year()
      :turn_to(_) => false
      :bring(season) | :tear_up(_, season) => year == season.year()
    }
  }

  // So saving the year that's left on the desk saves the whole change.
  claim every year: Year {
    identical(@season_of(year), old @season_of(year)) or year == @season.year()
  }

  // A yes tears up only the season that was asked about.
  claim if change is :tear_up(asked_about, _) {
    every year: Year {
      identical(@season_of(year), old @season_of(year))
        or (old @season_of(year)).is_copy_of(asked_about)
    }
  }

  match change {
    :play(shown, move) => @play(shown, move)
    :turn_to(year) => @turn_to(year)
    :bring(season) => @bring(season)
    :tear_up(asked_about, replacement) => @tear_up(asked_about, replacement)
  }
}

// Makes a move that the clerk chose while looking at `shown`. A tab that has been asleep may show a
// season that's no longer the one on the desk.
fn Career.play(edit self, shown: Season, move: Move) {
  // No year changes unless it stood just as the clerk saw it.
  claim every year: Year {
    identical(@season_of(year), old @season_of(year)) or old @season_of(year) == shown
  }

  claim @season.year() == old @season.year()

  // A past week keeps its stamps.
  claim every week in old @season.past {
    week.stamps.size == 0 or (@season.past + [@season.current]).has(week)
  }

  // Nor does it go back past any later stamp, even one that's still on the desk.
  claim if move is :go_back(number) and shown.has_stamps_after(number) { identical(self, old self) }

  if @season != shown { return }
  match move {
    // The desk shows why a stamp would be refused, so a refusal needs no message.
    :stamp(who, stamp) => @season.stamp(who, stamp) catch _ { return }
    :blot(who) => @season.blot(who)
    :open_gate => @season.open_gate()
    // Going back past later stamps needs a yes, and so is left to `tear_up`.
    :go_back(number) => if not @season.has_stamps_after(number) { @season.go_back(number) }
  }
}

fn Career.turn_to(edit self, year: Year) {
  claim identical(@season, old @season_of(year))

  // No year gains a stamp or loses one.
  claim every other: Year { identical(@season_of(other), old @season_of(other)) }

  if @season.year() == year { return }
  chosen = @season_of(year)

  // An edited save may have a stale copy of the desk's year, which would hide the one put aside.
  @shelf.retain(season => season.year() != year and season.year() != @season.year())
  @shelf.push(replace(edit @season, chosen))
}

// Puts a season from a link on the desk, unless this career's own would lose stamps by it.
fn Career.bring(edit self, season: Season) {
  spec own = old @season_of(season.year())
  claim if own.has_stamps_to_lose(season) {
    identical(self, old self)
  } else {
    identical(@season, season)
  }

  // Every stamp that the year had is still there, in its week.
  claim @season_of(season.year()).has_every_stamp_of(own)

  if @season_of(season.year()).has_stamps_to_lose(season) { return }
  @turn_to(season.year())
  @season = season
}

// Puts a season on the desk in place of the one that the clerk has agreed to tear up.
fn Career.tear_up(edit self, asked_about: Season, replacement: Season) {
  // It goes ahead whatever has been played in other years, and whichever is on the desk.
  claim if (old @season_of(replacement.year())).is_copy_of(asked_about) {
    identical(@season, replacement)
  } else {
    identical(self, old self)
  }

  if not @season_of(replacement.year()).is_same_as(asked_about) { return }
  @turn_to(replacement.year())
  @season = replacement
}

// A saved Career, before its stamps have been put to the rules.
pub data CareerBook is Json { season: StampBook, shelf: List<StampBook> = [] }

// An edited save may have two copies of a year, and as in a Career the first one counts.
fn CareerBook.book_of(self, year: Year) -> StampBook {
  if @season.year == year { return @season }
  @shelf.first_where(book => book.year == year) else StampBook { year, past: [], current: Map() }
}

fn CareerBook.is_cut_short(self, year: Year) -> Bool { not @book_of(year).replay().1 }

// Keeps what the rules allow of each year, and lists the years that were cut short.
pub fn CareerBook.rescue(self) -> (Career, List<Year>) {
  claim result.0.season.year() == @season.year
  claim every year: Year { result.0.season_of(year) == @book_of(year).replay().0 }
  claim every year: Year { result.1.has(year) == @is_cut_short(year) }

  career = Career { season: @season.replay().0, shelf: @shelf.map(book => book.replay().0) }
  (career, all_years().filter(year => @is_cut_short(year)))
}
