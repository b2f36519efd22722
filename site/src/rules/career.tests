import ./playing { play }

test "a stale copy on the shelf doesn't replace the year that's put aside" {
  played = play(:wet, [[:sunshine], [:mud]])
  var career = Career { season: played, shelf: [Season(:wet)] }
  career.turn_to(:gentle)
  expect career.season_of(:wet) == played
}
