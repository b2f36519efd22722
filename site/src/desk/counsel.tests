import test_tabs { css }
import ../clerk { choose, load, sit_down, work }
import ../rules/plain { begins_with, stays_in, winning_plans }
import ../rules/playing { drawn_season }
import ../rules/travelers { Stamp }
import ../rules/years { Year }

with test_tabs

test "the dancers say who should cross" {
  tab = sit_down()
  work(tab, [[:sunshine], [:mud], [:frost, :snow], [:blossom, :seedlings]])
  tab.click("Ask the dancers")
  expect tab.has_text(css(".counsel"), "Out with Long Evenings! In with Bees!")
}

test "the dancers offer a way back from a mistake" {
  tab = sit_down()
  work(tab, [[:sunshine], [:blossom], []])
  tab.click("Ask the dancers")
  tab.click("Go back to week 2")
  expect tab.is_visible("Week 2 of 6") and tab.count(css(".counsel")) == 0
}

test "in a later year, the dancers name the week that went wrong and then put it right" {
  tab = sit_down()
  choose(tab, :frozen)

  // The Lambs had to leave in week 4, before their third week with the Seedlings.
  work(tab, [[:seedlings], [:wolf, :lambs, :sunshine], [], [:mud], []])
  tab.click("Ask the dancers")
  expect tab.texts(css(".counsel p"))
    == ["“You can’t save them all from here. It went wrong in week 4. Hah.”"]
  tab.click("Go back to week 4")
  tab.click("Ask the dancers")
  expect tab.has_text(css(".counsel"), "Out with Lambs! In with Mud!")
}

test "back in the week that went wrong, the dancers say to change the stamp that did it" {
  tab = sit_down()
  work(tab, [[:sunshine], [:blossom]])
  tab.click("Ask the dancers")
  tab.click("Go back to week 2")
  tab.click("Ask the dancers")
  expect tab.texts(css(".counsel p")) == [
    "“Delay Blossom after all! Stamp nothing else this week, and leave the stamping to us! "
      + "You can still save every harvest. Hoo!”",
  ]
}

// Gives just the stamps that the words ask for, in their order, and leaves any others as they are.
fn obey(edit season: Season, words: Str) {
  for sentence in words.split('!') {
    for (verb, stamp) in [
      ("Delay", Stamp.delay),
      ("Out with", Stamp.expel),
      ("In with", Stamp.admit),
    ] {
      if not sentence.contains(verb) { continue }
      for who in Traveler.all {
        if sentence.contains(who.title) { season.stamp(who, stamp) }
      }
    }
  }
}

test "a clerk who does just what the dancers say can still win, whatever was stamped first" {
  set_time_limit(120s)
  year = each(Year.all)
  plans = winning_plans(year)
  tab = sit_down()
  var rescues = 0
  for seed in 0..16 {
    // This is the week in which the season went wrong, with the stamps that did it still wet.
    var season = drawn_season(year, seed)
    :go_back(number) = advise(season) else continue
    season.go_back(number)
    load(tab, season)
    tab.click("Ask the dancers")
    obey(edit season, tab.texts(css(".counsel p"))[0])
    tab.click("Shut the window")
    season.open_gate()
    expect plans.any(plan => begins_with(plan, stays_in(season), number))
    rescues += 1
  }

  expect rescues >= 8
}
