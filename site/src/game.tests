import json
import test_tabs { css, wait }
import ./clerk { choose, load, save_of, saved_year, sit_down, storage_of, work }
import ./rules/playing { perfect_plan, play }
import ./rules/season { Season }

with test_tabs

test "starting over asks first" {
  tab = sit_down()
  work(tab, [[:sunshine]])
  tab.click("Start over")
  tab.click("Keep them")
  expect tab.is_visible("Week 2 of 6")
  tab.click("Start over")
  tab.click("Tear them up")
  expect tab.is_visible("Week 1 of 6") and tab.is_disabled("Start over")
}

test "redoing a finished year from week 1 asks before its stamps are torn up" {
  tab = sit_down()
  won = play(:gentle, perfect_plan(:gentle))
  load(tab, won)
  saved = storage_of(tab)
  tab.click("Read the almanac")
  tab.click("Redo from week 1")
  expect storage_of(tab) == saved
  tab.click("Keep them")
  expect tab.is_visible("7 of 7 harvests gathered")
  tab.click("Redo from week 1")
  tab.click("Tear them up")
  expect tab.is_visible("Week 1 of 6") and tab.texts(css(".crosser")) == ["in"]
}

test "going back a week asks if this week has stamps, and so do the dancers" {
  tab = sit_down()
  work(tab, [[:frost]])
  clerk.stamp(tab, :mud, "Admit")
  tab.click("Back a week")
  expect tab.is_visible("Tear up the stamps after week 1?")
  tab.click("Keep them")
  expect tab.is_visible("Week 2 of 6") and tab.texts(css(".crosser")) == ["in"]
  tab.click("Ask the dancers")
  tab.click("Go back to week 1")
  tab.click("Tear them up")
  expect tab.is_visible("Week 1 of 6") and tab.texts(css(".crosser")) == ["out"]
}

test "taking back a year's only stamp leaves a year that has been won" {
  tab = sit_down()
  work(tab, perfect_plan(:gentle))
  choose(tab, :wet)
  clerk.stamp(tab, :sunshine, "Admit")
  tab.click("Take back the stamp on Sunshine")
  tab.reload()
  expect tab.is_visible("Week 1 of 8")
  tab.click("Year 3 of 4")
  expect tab.texts(css(".year i")) == ["7 of 7 harvests", "Not begun", "Not begun", "Not begun"]
}

// Between them these runs press every button and key, and reach a blank week 1 by every way there
// is. A single letter is a key.
fn runs_in_the_wet_year() -> List<(Season, List<Text>)> {
  (blank, won) = (Season(:wet), play(:wet, perfect_plan(:wet)))
  [
    (
      blank,
      [
        "Admit",
        "Take back the stamp on Sunshine",
        "Expel",
        "Delay",
        "Next, please",
        "Let the week pass",
      ],
    ),
    (
      blank,
      [
        "n", "a", "e", "d", "g", "Back a week", "Start over", "Keep them", "Start over",
        "Tear them up",
      ],
    ),
    (
      blank,
      ["g", "Back a week", "g", "Admit", "Back a week", "Tear them up", "Admit", "Open the gate"],
    ),
    (
      blank,
      ["How to play", "Close", css(".index-tab[data-tip='Mud']"), css(".bystander", text: "Snow")],
    ),
    (blank, ["Ask the dancers", "Shut the window", "g", "Ask the dancers", "Go back to week 1"]),
    (
      blank,
      [
        "Year 3 of 4", "Close", "Year 3 of 4", css("[data-year=wet]"), "Year 3 of 4",
        css("[data-year=early]"), "Year 2 of 4", css("[data-year=wet]"),
      ],
    ),
    (
      won,
      [
        "Read the almanac", "Back to the desk", "Read the almanac", "Redo from week 1",
        "Tear them up",
      ],
    ),
    (won, ["Read the almanac", "On to The Year the Gate Froze"]),
  ]
}

fn runs_in_a_numbered_year() -> List<(Season, List<Text>)> {
  numbered = Year.numbered(1742)
  [
    (
      Season(numbered),
      [
        "Copy link", "a", "g", "Copy with stamps", "Start over", "Tear them up", "The Year 1742",
        "Open that year", css("[data-year='1650']"), "The Year 1650", "A bitter year", "g",
        "Start over", "Tear them up",
      ],
    ),
    (
      play(numbered, perfect_plan(numbered)),
      ["Read the almanac", "Copy link", "Copy with stamps", "On to another bitter year", "d", "g"],
    ),
  ]
}

test "no button or key in one year changes another year's stamps" {
  set_time_limit(120s)
  (start, presses) = each(runs_in_the_wet_year() + runs_in_a_numbered_year())
  others = [Year.gentle, Year.early, Year.frozen, Year.numbered(1650)].map(
    other => play(other, perfect_plan(other))
  )
  tab = sit_down()
  tab.store(:local, "career", save_of(start, shelf: others))
  for press in presses {
    if press.size == 1 { tab.press(press) } else { tab.click(press) }
    wait(2s)
    expect others.all(other => saved_year(tab, other.year()) == json.encode(other))
  }
}
