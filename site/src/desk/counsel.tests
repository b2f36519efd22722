import random
import test_tabs { BrowserTab, css }
import ../clerk { choose, load, sit_down, stamp, work }
import ../rules/plain { Stay, begins_with, crossers_by_week, not_yet, stays_in, winning_plans }
import ../rules/playing { drawn_season, play, send_through, tried_years }
import ../rules/travelers { Stamp }
import ../rules/week { Week }
import ../rules/years { Year }

with test_tabs

test "the dancers say who should cross" {
  tab = sit_down()
  work(tab, [[:sunshine], [:mud], [:frost, :snow], [:blossom, :seedlings]])
  tab.click("Ask the dancers")
  expect tab.has_text(css(".counsel"), "Out with Long Evenings! In with Bees!")
}

test "the dancers offer a way back from a mistake" {
  tab = sit_down()
  work(tab, [[:sunshine], [:blossom], []])
  tab.click("Ask the dancers")
  tab.click("Go back to week 2")
  expect tab.is_visible("Week 2 of 6") and tab.count(css(".counsel")) == 0
}

test "in a later year, the dancers name the week that went wrong and then put it right" {
  tab = sit_down()
  choose(tab, :frozen)

  // The Lambs had to leave in week 4, before their third week with the Seedlings.
  work(tab, [[:seedlings], [:wolf, :lambs, :sunshine], [], [:mud], []])
  tab.click("Ask the dancers")
  expect tab.texts(css(".counsel p"))
    == ["“You can’t save them all from here. It went wrong in week 4. Hah.”"]
  tab.click("Go back to week 4")
  tab.click("Ask the dancers")
  expect tab.has_text(css(".counsel"), "Out with Lambs, and leave the rest be!")
}

test "back in the week that went wrong, the dancers say to change the stamp that did it" {
  tab = sit_down()
  work(tab, [[:sunshine], [:blossom]])
  tab.click("Ask the dancers")
  tab.click("Go back to week 2")
  tab.click("Ask the dancers")
  expect tab.texts(css(".counsel p")) == [
    "“Delay Blossom after all! Stamp nothing else this week, and leave the stamping to us! "
      + "You can still save every harvest. Hoo!”",
  ]
}

fn ask(tab: BrowserTab) -> Text {
  tab.click("Ask the dancers")
  words = tab.texts(css(".counsel p"))[0]
  tab.click("Shut the window")
  words
}

fn hopeful(words: Str) -> Text { "“{words} You can still save every harvest. Hoo!”" }

test "the dancers let good stamps stand" {
  tab = sit_down()
  stamp(tab, :sunshine, "Admit")
  expect ask(tab) == "“Those stamps will do. Open the gate! You can still save every harvest. Hoo!”"
  stamp(tab, :mud, "Admit")
  expect ask(tab) == hopeful("Those stamps will do. Open the gate!")
}

test "the dancers count a Delay as no stamp" {
  tab = sit_down()
  stamp(tab, :sunshine, "Delay")
  expect ask(tab) == hopeful("Stamp nothing this week, and leave the stamping to us!")
}

test "the dancers name only the stamp that's still to give" {
  tab = sit_down()
  stamp(tab, :mud, "Admit")
  expect ask(tab) == hopeful("In with Sunshine, and leave the rest be!")
  tab.click("Take back the stamp on Mud")
  work(tab, [[:sunshine]])
  stamp(tab, :seedlings, "Admit")
  expect ask(tab) == hopeful("In with Mud, and leave the rest be!")
}

test "the dancers name only the stamp that has to change" {
  tab = sit_down()
  nothing_else = "Stamp nothing else this week, and leave the stamping to us!"
  stamp(tab, :sunshine, "Admit")
  stamp(tab, :blossom, "Admit")
  expect ask(tab) == hopeful("Delay Blossom after all! {nothing_else}")
  tab.click("Take back the stamp on Sunshine")
  stamp(tab, :mud, "Admit")
  expect ask(tab) == hopeful("Delay Blossom after all! In with Sunshine, and leave the rest be!")
  tab.click("Take back the stamp on Mud")
  tab.click("Take back the stamp on Blossom")
  stamp(tab, :sunshine, "Admit")
  stamp(tab, :bees, "Expel")
  expect ask(tab) == hopeful("Delay Bees after all! {nothing_else}")
}

// The stamps that the words ask for, in their order.
fn orders_in(words: Str) -> List<(Traveler, Stamp)> {
  var found = List<(Traveler, Stamp)>()
  for sentence in words.split('!') {
    for (verb, order) in [
      ("Delay", Stamp.delay),
      ("Out with", Stamp.expel),
      ("In with", Stamp.admit),
    ] {
      if not sentence.contains(verb) { continue }
      for who in Traveler.all {
        if sentence.contains(who.title) { found.push((who, order)) }
      }
    }
  }

  found
}

// Gives just those stamps, and leaves any others as they are.
fn obey(edit season: Season, words: Str) {
  for (who, order) in orders_in(words) { season.stamp(who, order) }
}

test "a clerk who does just what the dancers say can still win, whatever was stamped first" {
  set_time_limit(120s)
  year = each(tried_years)
  plans = winning_plans(year)
  tab = sit_down()
  var rescues = 0
  for seed in 0..16 {
    // This is the week in which the season went wrong, with the stamps that did it still wet.
    var season = drawn_season(year, seed)
    :go_back(number) = advise(season) else continue
    season.go_back(number)
    load(tab, season)
    tab.click("Ask the dancers")
    obey(edit season, tab.texts(css(".counsel p"))[0])
    tab.click("Shut the window")
    season.open_gate()
    expect plans.any(plan => begins_with(plan, stays_in(season), number))
    rescues += 1
  }

  expect rescues >= 8
}

// Follows a winning plan to a drawn week, and there gives some of its stamps and some by chance.
fn half_stamped(year: Year, plans: [List<Stay>], seed: Int) -> Season {
  var rng = random.new(seed)
  weeks = crossers_by_week(year, plans[rng.below(plans.size)])
  var season = play(year, weeks[..rng.below(weeks.size)])
  for who in weeks[season.past.size] {
    if rng.below(3) > 0 { send_through(edit season, who) }
  }

  for _ in 0..rng.below(10) {
    season.stamp(year.cast()[rng.below(year.cast().size)], Stamp.all[rng.below(3)]) catch _ {
      continue
    }
  }

  season
}

// How many of the clerk's Admits and Expels a plan changes in this week, and how many cross in it.
fn cost_of(plan: [Stay], week: Week) -> (Int, Int) {
  changes = week.stamps.count((who, given) => match given {
    :admit => plan[Int(who)].came != week.number
    :expel => plan[Int(who)].left != week.number and plan[Int(who)].came != not_yet
    :delay => false
  })

  (changes, plan.count(stay => stay.came == week.number or stay.left == week.number))
}

test "the dancers ask for no more than winning needs, whatever has been stamped" {
  set_time_limit(120s)
  year = each(tried_years)
  plans = winning_plans(year)
  tab = sit_down()
  var changes_seen = Set<Int>(), approvals = 0
  for seed in 0..50 {
    var season = half_stamped(year, plans, seed)
    (asked, stays) = (copy season.current, stays_in(season))
    load(tab, season)
    words = ask(tab)

    // Everyone who is named has a stamp to be given or changed, and is named once.
    told = orders_in(words)
    expect told.size == Traveler.all.count(who => words.contains(who.title))
    for (who, order) in told { expect (asked.stamps.get(who) else :delay) != order }
    is_approved = told.is_empty() and not asked.crossers().is_empty()
    expect (words == hopeful("Those stamps will do. Open the gate!")) == is_approved

    obey(edit season, words)
    changes: Int = asked.stamps.count(
      (who, given) => given != :delay and season.current.stamps.get(who) != given
    )
    costs = plans
      .filter(plan => begins_with(plan, stays, asked.number - 1))
      .map(plan => cost_of(plan, asked))
    expect costs.min() == (changes, Int(season.current.crossers().size))
    season.open_gate()
    expect plans.any(plan => begins_with(plan, stays_in(season), asked.number))
    changes_seen.add(changes)
    approvals += Int(is_approved)
  }

  expect approvals > 0 and [0, 1, 2].all(count => changes_seen.has(count))
}

test "a clerk who does just what the dancers say wins a numbered year, and is offered another" {
  set_time_limit(120s)
  (number, total, grade) = each((1000, 7, "mild"), (1742, 11, "bitter"), (1999, 8, "brisk"))
  year = years.read_numbered("{number}") else panic("it's in the annals")
  tab = sit_down()
  choose(tab, year)
  for _ in 0..year.week_count() { work(tab, [orders_in(ask(tab)).map(order => order.0)]) }
  tab.click("Read the almanac")
  expect tab.texts(css(".title-page h2")) == ["The Year {number}"]
  expect tab.texts(css(".score")) == ["{total} of {total} harvests gathered"]
  expect tab.texts(css(".almanac > footer button")) == ["On to another {grade} year"]
}
