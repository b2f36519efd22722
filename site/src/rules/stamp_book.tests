import ./playing { muddle_through, play }

test "a saved season reads back" (year: Year, weeks: List<List<(Traveler, Stamp)>>) {
  season = muddle_through(year, weeks)
  expect json.try_decode<Season>(json.encode(season)) == season
}

test "a save that was edited to overfill the gate is refused" {
  saved = json.encode(play(:gentle, [[:sunshine, :mud]]))
  two = saved.replace(`"current":[]`, `"current":[["frost","expel"],["snow","expel"]]`)
  three = two.replace(`["snow","expel"]`, `["snow","expel"],["mud","expel"]`)
  expect json.try_decode<Season>(two) is not none
  expect json.try_decode<Season>(three) is none
}
