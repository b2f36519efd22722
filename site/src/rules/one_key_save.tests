import ./career { Career }
import ./playing { book_of, drawn_season, play, tried_years }
import ./travelers { Traveler }

test "a stale copy on the shelf doesn't replace the year that's put aside" {
  played = play(:wet, [[:sunshine], [:mud]])
  var career = Career()
  career.one_key = OneKeySave { season: played, shelf: [Season(:wet)] }
  expect career.apply(:turn_to(:gentle))
  expect career.season_of(:wet) == played
}

test "a saved career reads back, with every year's stamps in their order" (
  seed: u32,
  week: u8,
  year: Year,
) {
  var save = OneKeySave { season: Season(year) }
  for other in tried_years {
    var season = drawn_season(other, seed)
    season.go_back(week % 10)
    if other == year { save.season = season } else { save.shelf.push(season) }
  }

  loaded = json.decode<OneKeySave>(json.encode(save))
  expect loaded == save
  expect json.decode<OneKeyBook>(json.encode(save)).rescue() == (save, [])
  for other in tried_years {
    expect stamps_in_order(loaded.season_of(other)) == stamps_in_order(save.season_of(other))
  }
}

fn stamps_in_order(season: Season) -> List<Traveler> {
  season.past.flat_map(week => week.stamps.keys()) + season.current.stamps.keys()
}

test "a rescue judges a year by the copy that's played, and not by a stale one" {
  sound = play(:wet, [[:sunshine], [:mud]])
  damaged = book_of(:wet, [[(:bees, :admit)]])
  (kept, none_cut) = OneKeyBook { season: sound.stand_in(), shelf: [damaged] }.rescue()
  expect kept.season_of(:wet) == sound and none_cut.is_empty()
  (reopened, one_cut) = OneKeyBook { season: damaged, shelf: [sound.stand_in()] }.rescue()
  expect reopened.season_of(:wet) == Season(:wet) and one_cut == [:wet]
}
