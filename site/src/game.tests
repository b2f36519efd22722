import json
import test_tabs { BrowserTab, css, open_tab, wait }
import ./clerk {
  choose, load, notices, save_of, saved_year, sit_down, storage_of, two_delays_link, week_3_link,
  winning_link, work,
}
import ./rules/playing { half_played, perfect_plan, play }
import ./rules/season { Season }

with test_tabs

test "a tab that has been asleep doesn't wind back the year that another has played" {
  tab = sit_down()
  work(tab, [[:sunshine]])
  load(tab, play(:wet, perfect_plan(:wet)[..6]), is_heard: false)
  elsewhere = storage_of(tab)
  tab.click("Back a week")
  expect tab.texts(css(".gate-bar h2")) == ["Week 7 of 8"]
  expect storage_of(tab) == elsewhere

  // It has caught up, so its next press counts.
  tab.click("Back a week")
  expect tab.texts(css(".gate-bar h2")) == ["Week 6 of 8"]
}

test "a season can be played while nothing can be saved" {
  tab = sit_down()
  tab.set_storage_full(true)
  work(tab, [[:sunshine], [:mud]])
  expect tab.is_visible("Week 3 of 6") and tab.has_text(css("main"), "Your play isn’t saved")
  expect tab.texts(css(".in-town .name")) == ["Frost", "Snow", "Long Evenings", "Sunshine", "Mud"]
}

test "redoing a finished year from week 1 asks before its stamps are torn up" {
  tab = sit_down()
  won = play(:gentle, perfect_plan(:gentle))
  load(tab, won)
  saved = storage_of(tab)
  tab.click("Read the almanac")
  tab.click("Redo from week 1")
  expect storage_of(tab) == saved
  tab.click("Keep them")
  expect tab.is_visible("7 of 7 harvests gathered")
  tab.click("Redo from week 1")
  tab.click("Tear them up")
  expect tab.is_visible("Week 1 of 6") and tab.texts(css(".crosser")) == ["in"]
}

test "going back a week asks if this week has stamps, and so do the dancers" {
  tab = sit_down()
  work(tab, [[:frost]])
  clerk.stamp(tab, :mud, "Admit")
  tab.click("Back a week")
  expect tab.is_visible("Tear up the stamps after week 1?")
  tab.click("Keep them")
  expect tab.is_visible("Week 2 of 6") and tab.texts(css(".crosser")) == ["in"]
  tab.click("Ask the dancers")
  tab.click("Go back to week 1")
  tab.click("Tear them up")
  expect tab.is_visible("Week 1 of 6") and tab.texts(css(".crosser")) == ["out"]
}

test "a yes to going back is for the year that was asked about, though another tab has left it" {
  tab = sit_down()
  work(tab, [[:sunshine]])
  clerk.stamp(tab, :mud, "Admit")
  other = sit_down()
  tab.click("Back a week")
  choose(other, :wet)
  work(other, [[:sunshine], [:mud]])
  tab.click("Tear them up")
  tab.click("Year 1 of 4")
  expect tab.texts(css(".year i")) == ["In week 1", "Not begun", "In week 3", "Not begun"]
}

const nothing_torn_up = "Nothing was torn up, since another tab has changed The Year 1742."

test "a yes to starting over leaves a season that another tab has won since the question" {
  tab = open_tab(week_3_link)
  tab.click("Start over")
  _ = open_tab(winning_link)
  tab.click("Tear them up")
  expect tab.is_visible("The season is over") and notices(tab) == [nothing_torn_up]
  tab.reload()
  tab.click("Read the almanac")
  expect tab.is_visible("11 of 11 harvests gathered")
  tab.click("Start over")
  tab.click("Tear them up")
  expect tab.is_visible("Week 1 of 7") and tab.is_disabled("Start over") and notices(tab).is_empty()
}

test "a yes to a link leaves a stamp that another tab has given since the question" {
  tab = open_tab(week_3_link)
  tab.visit(two_delays_link)
  clerk.stamp(sit_down(), :snow, "Expel")
  tab.click("Tear them up")
  expect tab.is_visible("Week 3 of 7")
  expect tab.texts(css(".in-town:has(.tag.expel) .name")) == ["Frost", "Snow"]
  expect notices(tab) == [nothing_torn_up]
}

type Question = start_over | go_back | follow_link

// Brings up a question about the half-played 1742, and gives the season that a yes asks for.
fn ask(tab: BrowserTab, question: Question) -> Season {
  var wanted = half_played()
  match question {
    :start_over => {
      tab.click("Start over")
      wanted = Season(wanted.year())
    }
    :go_back => {
      tab.click("Back a week")
      wanted.go_back(2)
    }
    :follow_link => {
      tab.visit(two_delays_link)
      wanted = playing.muddle_through(wanted.year(), [[(:sunshine, :delay)], [(:mud, :delay)]])
    }
  }

  wanted
}

// The half-played 1742 after one more move. In the last, only the order of its stamps differs.
fn played_on() -> List<Season> {
  var stamped = half_played(), blotted = half_played(), opened = half_played()
  stamped.stamp(:snow, :delay)
  blotted.blot(:frost)
  opened.open_gate()
  var reordered = playing.muddle_through(:numbered(1742), [
    [(:sunshine, :admit), (:seedlings, :admit), (:mud, :delay)],
    [(:wolf, :expel), (:mud, :admit)],
  ])
  reordered.stamp(:frost, :expel)
  [stamped, blotted, opened, Season(:numbered(1742)), reordered]
}

test "no yes tears up a year that has changed, whether or not the tab had heard of it" {
  set_time_limit(120s)
  (question, is_heard) = (each(Question.all), each(true, false))
  tab = sit_down()
  for elsewhere in played_on() {
    load(tab, half_played())

    // A link loads the page afresh, so it can only miss what's played after its question.
    is_missed = not is_heard and question != :follow_link
    if is_missed { load(tab, elsewhere, is_heard: false) }
    _ = ask(tab, question)
    if not is_missed { load(tab, elsewhere, is_heard: is_heard) }
    tab.click("Tear them up")
    expect saved_year(tab, :numbered(1742)) == json.encode(elsewhere)
    expect notices(tab) == [nothing_torn_up]
    tab.click("Dismiss")
    shown = tab.texts(css(".gate-bar, .tag"))
    tab.reload()
    expect tab.texts(css(".gate-bar, .tag")) == shown
  }
}

test "play in a different year stops no yes, and is kept" {
  tab = open_tab(week_3_link)
  wanted = ask(tab, each(Question.all))
  other = sit_down()
  choose(other, :wet)
  clerk.stamp(other, :sunshine, "Admit")
  tab.click("Tear them up")
  expect tab.is_visible("Week {wanted.current.number} of 7") and notices(tab).is_empty()
  expect saved_year(tab, :numbered(1742)) == json.encode(wanted)
  expect saved_year(tab, :wet) == `{"year":"wet","past":[],"current":[["sunshine","admit"]]}`
}

test "a question stays up while another tab turns to a different year, wherever it was asked" {
  (link, presses, heading) = each(
    (winning_link, ["Redo from week 2"].list(), "Week 2 of 7"),
    (winning_link, ["Start over"].list(), "Week 1 of 7"),
    (week_3_link, ["Back a week"].list(), "Week 2 of 7"),
    (two_delays_link, ["Ask the dancers", "Go back to week 1"].list(), "Week 1 of 7"),
  )
  tab = open_tab(link)
  for press in presses { tab.click(press) }
  _ = open_tab("/?year=1066")
  wait(1s)
  tab.click("Tear them up")
  expect tab.is_visible(heading) and notices(tab).is_empty()
}

test "taking back a year's only stamp leaves a year that has been won" {
  tab = sit_down()
  work(tab, perfect_plan(:gentle))
  choose(tab, :wet)
  clerk.stamp(tab, :sunshine, "Admit")
  tab.click("Take back the stamp on Sunshine")
  tab.reload()
  expect tab.is_visible("Week 1 of 8")
  tab.click("Year 3 of 4")
  expect tab.texts(css(".year i")) == ["7 of 7 harvests", "Not begun", "Not begun", "Not begun"]
}

// Between them these runs press every button and key, and reach a blank week 1 by every way there
// is. A single letter is a key.
fn runs_in_the_wet_year() -> List<(Season, List<Text>)> {
  (blank, won) = (Season(:wet), play(:wet, perfect_plan(:wet)))
  [
    (
      blank,
      [
        "Admit",
        "Take back the stamp on Sunshine",
        "Expel",
        "Delay",
        "Next, please",
        "Let the week pass",
      ],
    ),
    (
      blank,
      [
        "n", "a", "e", "d", "g", "Back a week", "Start over", "Keep them", "Start over",
        "Tear them up",
      ],
    ),
    (
      blank,
      ["g", "Back a week", "g", "Admit", "Back a week", "Tear them up", "Admit", "Open the gate"],
    ),
    (
      blank,
      ["How to play", "Close", css(".index-tab[data-tip='Mud']"), css(".bystander", text: "Snow")],
    ),
    (blank, ["Ask the dancers", "Shut the window", "g", "Ask the dancers", "Go back to week 1"]),
    (
      blank,
      [
        "Year 3 of 4", "Close", "Year 3 of 4", css("[data-year=wet]"), "Year 3 of 4",
        css("[data-year=early]"), "Year 2 of 4", css("[data-year=wet]"),
      ],
    ),
    (
      won,
      [
        "Read the almanac", "Back to the desk", "Read the almanac", "Redo from week 1",
        "Tear them up",
      ],
    ),
    (won, ["Read the almanac", "On to The Year the Gate Froze"]),
  ]
}

fn runs_in_a_numbered_year() -> List<(Season, List<Text>)> {
  numbered = Year.numbered(1742)
  [
    (
      Season(numbered),
      [
        "Copy link", "a", "g", "Copy with stamps", "Start over", "Tear them up", "The Year 1742",
        "Open that year", css("[data-year='1650']"), "The Year 1650", "A bitter year", "g",
        "Start over", "Tear them up",
      ],
    ),
    (
      play(numbered, perfect_plan(numbered)),
      ["Read the almanac", "Copy link", "Copy with stamps", "On to another bitter year", "d", "g"],
    ),
  ]
}

test "no button or key in one year changes another year's stamps" {
  set_time_limit(120s)
  (start, presses) = each(runs_in_the_wet_year() + runs_in_a_numbered_year())
  others = [Year.gentle, Year.early, Year.frozen, Year.numbered(1650)].map(
    other => play(other, perfect_plan(other))
  )
  tab = sit_down()
  tab.store(:local, "career", save_of(start, shelf: others))
  for press in presses {
    if press.size == 1 { tab.press(press) } else { tab.click(press) }
    wait(2s)
    expect others.all(other => saved_year(tab, other.year()) == json.encode(other))
  }
}
