import ./playing { drawn_season, play, tried_years }
import ./travelers { Traveler }

test "a stale copy on the shelf doesn't replace the year that's put aside" {
  played = play(:wet, [[:sunshine], [:mud]])
  var career = Career { season: played, shelf: [Season(:wet)] }
  career.turn_to(:gentle)
  expect career.season_of(:wet) == played
}

test "a saved career reads back, with every year's stamps in their order" (
  seed: u32,
  week: u8,
  year: Year,
) {
  var career = Career { season: Season(year) }
  for other in tried_years {
    career.turn_to(other)
    career.season = drawn_season(other, seed)
    career.season.go_back(week % 10)
  }

  career.turn_to(year)
  loaded = json.decode<Career>(json.encode(career))
  expect loaded == career
  expect json.decode<CareerBook>(json.encode(career)).rescue() == (career, [])
  for other in tried_years {
    expect stamps_in_order(loaded.season_of(other)) == stamps_in_order(career.season_of(other))
  }
}

fn stamps_in_order(season: Season) -> List<Traveler> {
  season.past.flat_map(week => week.stamps.keys()) + season.current.stamps.keys()
}

test "a rescue judges a year by the copy that's played, and not by a stale one" {
  sound = play(:wet, [[:sunshine], [:mud]])
  damaged = StampBook {
    year: :wet,
    past: [Map.of([Traveler.bees], who => (who, Stamp.admit))],
    current: Map(),
  }

  (kept, none_cut) = CareerBook { season: sound.stand_in(), shelf: [damaged] }.rescue()
  expect kept.season_of(:wet) == sound and none_cut.is_empty()
  (reopened, one_cut) = CareerBook { season: damaged, shelf: [sound.stand_in()] }.rescue()
  expect reopened.season_of(:wet) == Season(:wet) and one_cut == [:wet]
}
