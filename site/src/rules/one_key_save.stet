// The older form of a save, which has every year under one key. New play is never saved this way.
import json { Json }
import ./season { Season, StampBook }
import ./years { Year, all_years }

// `season` is on the desk, and `shelf` has the other years.
pub data OneKeySave { season: Season, shelf: List<Season> = [] }
pub OneKeySave is Json { is_saved = true }

pub fn OneKeySave.new() -> OneKeySave { OneKeySave { season: Season(:gentle) } }

// An edited save may have two copies of a year, and the first one counts.
pub fn OneKeySave.season_of(self, year: Year) -> Season {
  claim result.year() == year
  claim if @season.year() == year {
    identical(result, @season)
  } else if any season in @shelf { season.year() == year } {
    any season in @shelf { identical(result, season) }
  } else {
    result.past.is_empty() and result.current.stamps.size == 0
  }

  if @season.year() == year { return @season }
  @shelf.first_where(season => season.year() == year) else Season(year)
}

// A OneKeySave whose stamps haven't been put to the rules.
pub data OneKeyBook is Json { season: StampBook, shelf: List<StampBook> = [] }

fn OneKeyBook.book_of(self, year: Year) -> StampBook {
  if @season.year == year { return @season }
  @shelf.first_where(book => book.year == year) else StampBook { year, past: [], current: Map() }
}

fn OneKeyBook.is_cut_short(self, year: Year) -> Bool { not @book_of(year).replay().1 }

// Keeps what the rules allow of each year, and lists the years that were cut short.
pub fn OneKeyBook.rescue(self) -> (OneKeySave, List<Year>) {
  claim result.0.season.year() == @season.year
  claim every year: Year { result.0.season_of(year) == @book_of(year).replay().0 }
  claim every year: Year { result.1.has(year) == @is_cut_short(year) }

  kept = OneKeySave { season: @season.replay().0, shelf: @shelf.map(book => book.replay().0) }
  (kept, all_years().filter(year => @is_cut_short(year)))
}
