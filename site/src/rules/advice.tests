import ./plain { Stay, begins_with, harvests_of, stays_in, winning_plans }
import ./playing { a_week_on, dancers_plan, drawn_season, play, tried_years }

test "following the advice saves every harvest" {
  set_time_limit(120s)
  year = each(tried_years)
  expect harvests.gathered(year, play(year, dancers_plan(year)).rolls()) == at_stake(year)
}

test "after a mistake, the advice is to go back to the week that it was made" {
  expect advise(play(:gentle, [[:frost], []])) == :go_back(1)
  expect advise(play(:gentle, [[:sunshine], [:mud], [:blossom], []])) == :go_back(3)
}

test "a dead end is seen before any harvest is lost" {
  // Frost would have to stay through week 4 for the syrup, which is Blossom's last chance to come.
  expect advise(play(:gentle, [[], []])) == :go_back(2)
}

test "a wet stamp that can't be kept doesn't change the advice" {
  var season = play(:gentle, [])
  season.stamp(:frost, :expel)
  expect advise(season) == advise(play(:gentle, []))
}

fn can_be_won(season: Season, plans: [List<Stay>]) -> Bool {
  stays = stays_in(season)
  plans.any(plan => begins_with(plan, stays, season.past.size))
}

// Every choice of crossers that the visas and the gate allow this week.
fn choices(season: Season) -> List<List<Traveler>> {
  var found: List<List<Traveler>> = [[]]
  for who in season.all_in(:town)
      + season.all_in(:queue).filter(who => season.current.has_visa(who)) {
    for i in 0..found.size {
      if found[i].size < season.current.limit() { found.push(found[i] + [who]) }
    }
  }

  found
}

test "wherever a year can still be won, the search judges every choice as a plain one does" {
  set_time_limit(120s)
  year = each(tried_years)
  plans = winning_plans(year)

  // These are kept throughout, so a position that's wrongly taken for another spoils an answer.
  var dead_ends = Set<Position>(), verdicts = Map<Position, Bool>()
  var to_try: List<Season> = [Season(year)], wins = 0
  while to_try.pop() is some(season) {
    if season.is_over() {
      wins += 1
      continue
    }

    var good_choices = List<Set<Traveler>>()
    for crossers in choices(season) {
      next = a_week_on(season, crossers)
      is_winnable = can_be_won(next, plans)
      expect (way_on(next, edit dead_ends) is not none) == is_winnable
      expect verdicts.get_or_insert(position_of(next), is_winnable) == is_winnable
      if is_winnable {
        good_choices.push(Set.of(crossers))
        to_try.push(next)
      }
    }

    advised = way_on(season, edit dead_ends) else panic("a way on was missed")
    expect good_choices.has(Set.of(advised))
  }

  expect wins == plans.size
}

test "the dancers name the last week in which a drawn season could still be won" {
  set_time_limit(120s)
  year = each(tried_years)
  plans = winning_plans(year)
  var weeks_named = Set<Int>(), ways_on = 0
  for seed in 0..40 {
    var season = drawn_season(year, seed)

    // Most are asked about partway through, with that week's stamps still wet.
    season.go_back(year.week_count() + 1 - seed % 4)
    stays = stays_in(season)
    sound_weeks = List
      .filled_by(season.past.size + 1, i => i)
      .count(last => plans.any(plan => begins_with(plan, stays, last)))
    match advise(season) {
      :send_through(crossers) => {
        expect sound_weeks == season.past.size + 1
        for who in Traveler.all { season.blot(who) }
        expect can_be_won(a_week_on(season, crossers), plans)
        ways_on += 1
      }
      :go_back(number) => {
        expect number == sound_weeks and number <= season.past.size
        weeks_named.add(number)
      }
    }
  }

  // The draws have to reach both kinds of advice, and mistakes in most of the weeks.
  expect ways_on > 0 and weeks_named.size * 2 > year.week_count()
}

// Counts the ways to win by playing every choice through the game's own rules, a week at a time. It
// takes two shortcuts, which are both proved: lost_stays_lost and position_is_enough.
fn ways_from(season: Season, edit counted: Map<Position, Int>) -> Int {
  (year, rolls) = (season.year(), season.rolls())
  if season.is_over() { return Int(harvests.gathered(year, rolls) == at_stake(year)) }
  if at_stake(year).any(harvest => outlook_for(harvest, year, rolls).is_lost()) { return 0 }
  position = position_of(season)
  if counted.get(position) is some(known) { return known }
  var ways = 0
  for crossers in choices(season) { ways += ways_from(a_week_on(season, crossers), edit counted) }
  counted[position] = ways
  ways
}

test "every numbered year can be won, in as many ways as its grade says" {
  set_time_limit(120s)
  century = each(0..10)
  for year in years.numbered_years()[century * 100..][..100] {
    var counted = Map<Position, Int>()
    ways = ways_from(Season(year), edit counted)
    expect (year, ways) == (year, years.ways_to_win(year))
    expect match year.grade() {
      :mild => 100 <= ways <= 500
      :brisk => 20 <= ways <= 99
      :bitter => 1 <= ways <= 19
    }
  }
}

test "following the advice saves every harvest in every numbered year" {
  set_time_limit(120s)
  century = each(0..10)
  for year in years.numbered_years()[century * 100..][..100] {
    season = play(year, dancers_plan(year))
    expect season.is_over() and harvests.gathered(year, season.rolls()) == harvests_of(year)
  }
}
