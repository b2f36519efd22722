// The season on the desk, and those of other years that have been put aside.
import json { Json }
import ./season { Season }
import ./years { Year }

pub data Career is Json { season: Season, shelf: List<Season> = [] }

pub fn Career.season_of(self, year: Year) -> Season {
  claim result.year() == year

  if @season.year() == year { return @season }
  @shelf.first_where(season => season.year() == year) else Season(year)
}

pub fn Career.turn_to(edit self, year: Year) {
  claim @season.year() == year

  if @season.year() == year { return }
  chosen = @season_of(year)
  @shelf.retain(season => season.year() != year)
  @shelf.push(replace(edit @season, chosen))
}
