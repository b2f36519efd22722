import ./playing { play }
import ./years { Year }

test "following the advice saves every harvest" {
  set_time_limit(120s)
  year = each(Year.all)
  var plan = List<List<Traveler>>()
  for _ in 0..year.week_count() {
    :send_through(crossers) = advise(play(year, plan)) else panic("the advice led to a dead end")
    plan.push(crossers)
  }

  expect harvests.gathered(year, play(year, plan).rolls()) == at_stake(year)
}

test "after a mistake, the advice is to go back to the week that it was made" {
  expect advise(play(:gentle, [[:frost], []])) == :go_back(1)
  expect advise(play(:gentle, [[:sunshine], [:mud], [:blossom], []])) == :go_back(3)
}

test "a dead end is seen before any harvest is lost" {
  // Frost would have to stay through week 4 for the syrup, which is Blossom's last chance to come.
  expect advise(play(:gentle, [[], []])) == :go_back(2)
}

test "a stamp that's still wet doesn't change the advice" {
  var season = play(:gentle, [])
  season.stamp(:frost, :expel)
  expect advise(season) == advise(play(:gentle, []))
}
