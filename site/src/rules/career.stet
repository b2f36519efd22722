// The year that's on the desk, and each year's season, whether it's saved or not.
import ./grades { Grade }
import ./one_key_save { OneKeySave }
import ./season { Season }
import ./travelers { Stamp, Traveler }
import ./years { Year, numbered_years }

// A year may have a copy in each of these, and the first one counts. So it is with the desk.
pub type Career {
  // What this tab has done that the browser hasn't taken. Only a Change adds to it.
  pub readonly unsaved: Layer = Layer {},
  // These two follow the browser's storage. New play is saved under each year's own key.
  pub own_keys: Layer = Layer {},
  pub one_key: OneKeySave = OneKeySave(),
}

// Some years' seasons, and perhaps the year that's on the desk.
pub type Layer { pub desk: Year? = none, pub readonly seasons: Map<Year, Season> = Map() }
  claim every year, season in @seasons { season.year() == year }

pub type Move = stamp(Traveler, Stamp) | blot(Traveler) | open_gate | go_back(week: Int)

// All that the page can do to a career.
pub type Change =
  | play(shown: Season, move: Move)
  | turn_to(Year)
  | bring(Season)
  | tear_up(asked_about: Season, replacement: Season)
  | start_over(asked_about: Season)

// The year that a change is meant for.
pub fn Change.year(self) -> Year {
  match self {
    :turn_to(year) => year
    :play(season, _) | :bring(season) | :tear_up(_, season) | :start_over(season) => season.year()
  }
}

pub fn Layer.keep(edit self, season: Season) { @seasons[season.year()] = season }

pub fn Layer.forget(edit self, year: Year) { _ = @seasons.swap_remove(year) }

pub fn Career.new() -> Career { Career {} }

// The year that's on the desk.
pub fn Career.year(self) -> Year {
  claim result == (@unsaved.desk else @own_keys.desk else @one_key.season.year())

  @unsaved.desk else @saved_year()
}

pub fn Career.saved_year(self) -> Year { @own_keys.desk else @one_key.season.year() }

pub fn Career.season(self) -> Season { @season_of(@year()) }

pub fn Career.season_of(self, year: Year) -> Season {
  claim result.year() == year
  claim identical(
    result,
    @unsaved.seasons.get(year) else @own_keys.seasons.get(year) else @one_key.season_of(year),
  )

  @unsaved.seasons.get(year) else @saved_season_of(year)
}

pub fn Career.saved_season_of(self, year: Year) -> Season {
  @own_keys.seasons.get(year) else @one_key.season_of(year)
}

pub fn Career.is_unsaved(self) -> Bool {
  not @unsaved.seasons.is_empty() or @unsaved.desk is not none
}

// The desk is forgotten last, so another tab can't turn this one away from play that isn't saved.
pub fn Career.forget_what_is_saved(edit self) {
  @unsaved.seasons =
    @unsaved.seasons.filter((year, own) => not own.is_same_as(@saved_season_of(year)))
  if @unsaved.seasons.is_empty() and @unsaved.desk == @saved_year() { @unsaved.desk = none }
}

// Drops a year's unsaved play if another tab has played that year since it was saved as `before`,
// and says whether it did. It would otherwise be written over the other tab's play.
pub fn Career.give_way(edit self, before: Season) -> Bool {
  year = before.year()
  theirs = @saved_season_of(year)
  is_news = not (theirs.is_same_as(before) or theirs.is_same_as(@season_of(year)))
  if not (is_news and theirs.is_begun()) { return false }
  @unsaved.forget(year)
  true
}

// The numbered years that have been begun, in number order.
pub fn Career.begun_numbered(self) -> List<Year> {
  claim every year: Year {
    result.has(year) == (year is :numbered(_) and @season_of(year).is_begun())
  }

  numbered_years().filter(year => @season_of(year).is_begun())
}

// The years that asking for a grade may draw.
pub fn Career.left_to_draw(self, grade: Grade) -> List<Year> {
  claim every year: Year {
    result.has(year)
      == (year is :numbered(_)
        and year.grade() == grade
        and year != @year()
        and not @season_of(year).is_begun())
  }

  numbered_years()
    .filter(year => year.grade() == grade and year != @year() and not @season_of(year).is_begun())
}

// Returns false if the change would tear up a season that the clerk hasn't agreed to lose.
pub fn Career.apply(edit self, change: Change) -> Bool {
  claim result or identical(self, old self)
  claim result == match change {
    :play(_, _) | :turn_to(_) => true
    :bring(season) => not (old @season_of(season.year())).has_stamps_to_lose(season)
    :tear_up(asked_about, season) => (old @season_of(season.year())).is_copy_of(asked_about)
    :start_over(asked_about) => (old @season_of(asked_about.year())).is_copy_of(asked_about)
  }

  // Nothing that's done in one year changes another year's stamps.
  claim every year: Year {
    identical(@season_of(year), old @season_of(year)) or match change {
      :play(shown, _) => year == shown.year() and year == old @year()
      :turn_to(_) => false
      :bring(season) | :tear_up(_, season) | :start_over(season) => year == season.year()
    }
  }

  // Any year that changes is left on the desk.
  claim every year: Year {
    identical(@season_of(year), old @season_of(year)) or year == @year()
  }

  // A yes tears up only the season that was asked about.
  claim if change is :tear_up(asked_about, _) | :start_over(asked_about) {
    every year: Year {
      identical(@season_of(year), old @season_of(year))
        or (old @season_of(year)).is_copy_of(asked_about)
    }
  }

  // Starting over leaves its year on the desk, with no past week and no stamp.
  claim if change is :start_over(asked_about) and result {
    @year() == asked_about.year()
      and @season().past.is_empty()
      and @season().current.stamps.size == 0
  }

  match change {
    :play(shown, move) => @play(shown, move)
    :turn_to(year) => @turn_to(year)
    :bring(season) => return @bring(season)
    :tear_up(asked_about, replacement) => return @tear_up(asked_about, replacement)
    :start_over(asked_about) => return @tear_up(asked_about, Season(asked_about.year()))
  }

  true
}

// Makes a move that the clerk chose while looking at `shown`. A tab that has been asleep may show a
// season that's no longer the one on the desk.
fn Career.play(edit self, shown: Season, move: Move) {
  // No year changes unless it stood just as the clerk saw it.
  claim every year: Year {
    identical(@season_of(year), old @season_of(year)) or old @season_of(year) == shown
  }

  claim @year() == old @year()

  // A past week keeps its stamps.
  claim every week in old @season().past {
    week.stamps.size == 0 or (@season().past + [@season().current]).has(week)
  }

  // Nor does it go back past any later stamp, even one that's still on the desk.
  claim if move is :go_back(number) and shown.has_stamps_after(number) { identical(self, old self) }

  var season = @season()

  // Another tab may have changed the order of the stamps, and that doesn't stop a move.
  if season != shown { return }
  match move {
    // The desk shows why a stamp would be refused, so a refusal needs no message.
    :stamp(who, stamp) => season.stamp(who, stamp) catch _ { return }
    :blot(who) => season.blot(who)
    :open_gate => season.open_gate()
    // Going back past later stamps needs a yes, and so is left to `tear_up`.
    :go_back(number) if season.has_stamps_after(number) => return
    :go_back(number) => season.go_back(number)
  }

  @put_on_desk(season)
}

fn Career.turn_to(edit self, year: Year) {
  claim identical(@season(), old @season_of(year))

  // No year gains a stamp or loses one.
  claim every other: Year { identical(@season_of(other), old @season_of(other)) }

  @unsaved.desk = year
}

// Puts a season from a link on the desk, unless this career's own would lose stamps by it.
fn Career.bring(edit self, season: Season) -> Bool {
  spec own = old @season_of(season.year())
  claim if own.has_stamps_to_lose(season) {
    identical(self, old self)
  } else {
    identical(@season(), season)
  }

  // Every stamp that the year had is still there, in its week.
  claim @season_of(season.year()).has_every_stamp_of(own)

  if @season_of(season.year()).has_stamps_to_lose(season) { return false }
  @put_on_desk(season)
  true
}

// Puts a season on the desk in place of the one that the clerk has agreed to tear up.
fn Career.tear_up(edit self, asked_about: Season, replacement: Season) -> Bool {
  // It goes ahead whatever has been played in other years, and whichever is on the desk.
  claim if (old @season_of(replacement.year())).is_copy_of(asked_about) {
    identical(@season(), replacement)
  } else {
    identical(self, old self)
  }

  if not @season_of(replacement.year()).is_same_as(asked_about) { return false }
  @put_on_desk(replacement)
  true
}

fn Career.put_on_desk(edit self, season: Season) {
  @turn_to(season.year())
  @unsaved.keep(season)
}
