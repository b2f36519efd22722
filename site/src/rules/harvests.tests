import ./playing { muddle_through, perfect_plan, play }
import ./travelers { Stamp }

fn blames(harvest: Harvest, weeks: List<List<Traveler>>) -> List<(Blame, List<Int>)> {
  harvest.outcome(play(:gentle, weeks).rolls()).faults().map(fault => (fault.blame, fault.weeks))
}

test "every year can be played perfectly" {
  year = each(years.old_four)
  season = play(year, perfect_plan(year))
  expect season.is_over() and gathered(year, season.rolls()) == at_stake(year)
}

expect years.old_four.map(year => at_stake(year).size) == [7, 9, 11, 11]

test "two who pass in the gateway haven't met" {
  expect blames(:apples, [[], [], [:frost, :blossom], [:bees], []]) == []
  expect blames(:apples, [[], [:blossom], [:frost], [:bees], []]) == [(:not_prevented, [2])]
}

test "a meeting that's a week short is missed" {
  expect blames(:syrup, [[:sunshine], [:frost]]) == [(:missed, [1])]
  expect blames(:syrup, [[:sunshine], [], [:frost]]) == []
}

test "some meetings are harmless for a week" {
  expect blames(:trout, [[:sunshine, :mud], [:snow]]) == []
  expect blames(:trout, [[:sunshine, :mud], [], [:snow]]) == [(:not_prevented, [1, 2])]
}

test "Snow shields the Seedlings from Frost, but only while it stays" {
  expect blames(:barley, [[:mud], [:seedlings], [], [:frost, :snow]]) == []
  expect blames(:barley, [[:mud], [:seedlings], [:snow], [:frost]]) == [(:not_prevented, [3])]
}

test "a harvest that failed twice over names both meetings" {
  expect blames(:apples, [[:blossom], [:frost]]) == [(:not_prevented, [1]), (:missed, [])]
}

test "meetings agree with the dates on the stamps" (
  year: Year,
  weeks: List<List<(Traveler, Stamp)>>,
  first: Traveler,
  second: Traveler,
) {
  season = muddle_through(year, weeks)
  var expected = List<Int>()
  for number in 1..=season.past.size {
    so_far = season.past[..number]
    are_both_in = [first, second].all(who => {
      came =
        (who.follows_winter and year.has(who)) or so_far.any(week => week.stamps.get(who) == :admit)
      came and not so_far.any(week => week.stamps.get(who) == :expel)
    })

    if are_both_in { expected.push(number) }
  }

  expect Meeting { first, second }.weeks(season.rolls()) == expected
}
