import ./playing { muddle_through, play }
import ./travelers { Stamp, Traveler }

fn post(weeks: List<List<Traveler>>) -> List<(Harvest, News)> {
  letters(:gentle, play(:gentle, weeks).rolls()).map(letter => (letter.harvest, letter.news))
}

test "thanks come once, in the week that a need is met" {
  expect post([]) == []
  expect post([[:sunshine]]) == [(:syrup, :begun), (:trout, :promised)]
  expect post([[:sunshine], []]) == [(:syrup, :promised)]
  expect post([[:sunshine], [], []]) == []
}

test "a warning comes before the complaint, if there's a week's grace" {
  expect post([[:mud]]) == [(:trout, :warning), (:potatoes, :promised)]
  expect post([[:mud], []]) == [(:trout, :spoiled)]
  expect post([[:mud], [], []]) == []
}

test "a complaint comes when a partner has gone, or the weeks have run out" {
  expect post([[:frost]]) == [(:syrup, :missed), (:potatoes, :missed)]
  expect not post([[:frost, :blossom], [], [], []]).has((:apples, :missed))
  expect post([[:frost, :blossom], [], [], [], []]).has((:apples, :missed))
}

test "a harvest that's called lost is never gathered" (
  year: Year,
  weeks: List<List<(Traveler, Stamp)>>,
) {
  rolls = muddle_through(year, weeks + List.filled(8, [])).rolls()
  for harvest in at_stake(year) {
    for count in 0..=rolls.size {
      if outlook_for(harvest, year, rolls[..count]).is_lost() {
        expect harvest.outcome(rolls) is not :good
      }
    }
  }
}
