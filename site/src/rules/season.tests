import ./playing { play }
import ./week { Refusal }

test "Winter's followers begin in town, and Spring's in the queue" {
  season = Season(:gentle)
  expect season.all_in(:town) == [:frost, :snow, :evenings]
  expect season.all_in(:queue) == [:sunshine, :mud, :seedlings, :blossom, :bees]
  expect season.all_in(:gone).is_empty()
  expect years.old_four.map(year => year.cast().size) == [8, 10, 12, 12]
}

test "stamps move nobody until the gate opens" {
  var season = Season(:gentle)
  season.stamp(:mud, :admit)
  season.stamp(:frost, :expel)
  expect season.place(:mud) == :queue and season.place(:frost) == :town
  season.open_gate()
  expect season.place(:mud) == :town and season.place(:frost) == :gone
}

test "a full gate refuses a crossing either way, until a stamp is changed" {
  var season = Season(:gentle)
  season.stamp(:mud, :admit)
  season.stamp(:frost, :expel)
  expect season.stamp(:sunshine, :admit) fails Refusal.gate_full
  expect season.stamp(:snow, :expel) fails Refusal.gate_full
  season.stamp(:mud, :admit)
  season.stamp(:mud, :delay)
  season.stamp(:sunshine, :admit)
  season.blot(:frost)
  season.stamp(:snow, :expel)
  expect season.current.crossers() == [:snow, :sunshine]
}

test "a week's stamps are those that still stand, in the order that they were given" (
  year: Year,
  steps: List<(Traveler, Stamp?)>,
) {
  var season = Season(year), history = List<(Traveler, Stamp?)>()
  for (who, choice) in steps {
    match choice {
      some(stamp) => season.stamp(who, stamp) catch _ { continue }
      none => season.blot(who)
    }

    history.push((who, choice))
  }

  var standing = List<(Traveler, Stamp)>()
  for i, (who, choice) in history {
    is_latest = history[i + 1..].all(later => later.0 != who)
    if is_latest and choice is some(stamp) { standing.push((who, stamp)) }
  }

  expect season.current.stamps.map((who, stamp) => (who, stamp)) == standing
}

test "taking a stamp back leaves the others in order" {
  var season = Season(:gentle)
  for who in [Traveler.mud, Traveler.bees, Traveler.frost] { season.stamp(who, :delay) }
  season.blot(:mud)
  expect season.current.stamps.keys() == [:bees, :frost]
}

test "turning someone away from the queue needs no room at the gate" {
  var season = play(:frozen, [[], []])
  expect season.stamp(:sunshine, :admit) fails Refusal.gate_full
  season.stamp(:sunshine, :expel)
  season.open_gate()
  expect season.place(:sunshine) == :gone
}

test "a visa is good from its first week to its last, and then its holder gives up" {
  var season = play(:gentle, [[]])
  expect season.stamp(:bees, :admit) fails Refusal.no_visa
  expect play(:gentle, [[], [], [:bees]]).place(:bees) == :town
  expect play(:gentle, [[], [], [], [:mud], []]).place(:mud) == :town
  expect play(:gentle, [[], [], []]).place(:mud) == :queue
  expect play(:gentle, [[], [], [], []]).place(:mud) == :gone
}

test "stamps that make no sense are refused" {
  var season = play(:gentle, [[:frost]])
  expect season.stamp(:frost, :admit) fails Refusal.already_gone
  expect season.stamp(:snow, :admit) fails Refusal.already_in_town
  season = play(:gentle, [[], [], [], [], [], []])
  expect season.is_over()
  expect season.stamp(:snow, :delay) fails Refusal.season_over
}

test "nobody is left in the queue when a season ends" (year: Year) {
  expect play(year, List.filled(year.week_count(), [])).all_in(:queue).is_empty()
}

test "going back finds a week as it was left" {
  var season = play(:gentle, [[:sunshine], [:mud], [:frost]])
  season.go_back(2)
  expect season.current.number == 2 and season.current.crossers() == [:mud]
  expect season.all_in(:town) == [:frost, :snow, :evenings, :sunshine]
}
