// Two tabs that share one save. A write that isn't heard stands for one that a tab slept through.
import json
import test_tabs { BrowserTab, css, open_blank_tab, open_tab, wait }
import ./clerk {
  choose, load, notices, on_desk, open_chooser, open_with, refusal_notice, save_of,
  save_with_early_bees, saved_year, sit_down, stamp, storage_of, two_delays_link, week_3_link,
  winning_link, work,
}
import ./rules/playing { half_played, muddle_through, perfect_plan, play }
import ./rules/season { Season }

with test_tabs

test "two tabs share one gate, and can't overfill it between them" {
  tab = sit_down()
  other = open_tab("/")
  stamp(tab, :mud, "Admit")
  stamp(other, :frost, "Expel")
  clerk.call(tab, :sunshine)
  expect tab.is_disabled("Admit") and other.is_visible("2 of 2 crossings")
}

test "a tab that has been asleep doesn't wind back the year that another has played" {
  tab = sit_down()
  work(tab, [[:sunshine]])
  load(tab, play(:wet, perfect_plan(:wet)[..6]), is_heard: false)
  elsewhere = storage_of(tab)
  tab.click("Back a week")
  expect tab.texts(css(".gate-bar h2")) == ["Week 7 of 8"]
  expect storage_of(tab) == elsewhere

  // It has caught up, so its next press counts.
  tab.click("Back a week")
  expect tab.texts(css(".gate-bar h2")) == ["Week 6 of 8"]
}

test "a dismissed notice stays away, in the tab that moves and in another" {
  tab = open_with(save_with_early_bees())
  other = sit_down()
  for each_tab in [tab, other] { each_tab.click("Dismiss") }
  stamp(tab, :mud, "Admit")
  stamp(other, :snow, "Expel")
  for each_tab in [tab, other] {
    expect notices(each_tab).is_empty() and each_tab.texts(css(".crosser")) == ["out", "in"]
  }

  expect tab.stored_keys(:local) == ["career", "career.unread", "career/wet"]
}

test "an open tab tells of a damaged save, even one that it slept through" {
  is_heard = each(true, false)
  tab = sit_down()
  tab.store(:local, "career", save_with_early_bees(), is_heard: is_heard)
  expect tab.is_visible("Week 2 of 8") == is_heard
  tab.click("Delay")
  expect tab.is_visible("Week 2 of 8")
  expect notices(tab) == [refusal_notice("The Wet Year reopens at week 2.")]
  expect tab.stored(:local, "career.unread") == save_with_early_bees()
  choose(tab, :gentle)
  expect tab.is_visible("The season is over")
}

test "an open tab keeps its game when the save turns into something else" {
  (is_heard, key) = (each(true, false), each("career", "career/gentle"))
  tab = open_with(save_of(play(:wet, [[]]), shelf: [play(:early, [[]])]))
  choose(tab, :gentle)
  work(tab, [[:sunshine]])
  tab.store(:local, key, "not a save", is_heard: is_heard)
  stamp(tab, :mud, "Admit")
  expect notices(tab)
    == ["Your save couldn’t be read, so the game that’s open here will take its place."]
  tab.reload()
  expect tab.is_visible("Week 2 of 6") and tab.stored(:local, "career.unread") == "not a save"
  expect saved_year(tab, :early) == json.encode(play(:early, [[]]))
}

const nothing_torn_up = "Nothing was torn up, since another tab has changed The Year 1742."

test "a yes to starting over leaves a season that another tab has won since the question" {
  tab = open_tab(week_3_link)
  tab.click("Start over")
  _ = open_tab(winning_link)
  tab.click("Tear them up")
  expect tab.is_visible("The season is over") and notices(tab) == [nothing_torn_up]
  tab.reload()
  tab.click("Read the almanac")
  expect tab.is_visible("11 of 11 harvests gathered")
  tab.click("Start over")
  tab.click("Tear them up")
  expect tab.is_visible("Week 1 of 7") and tab.is_disabled("Start over") and notices(tab).is_empty()
}

test "a yes to a link leaves a stamp that another tab has given since the question" {
  tab = open_tab(week_3_link)
  tab.visit(two_delays_link)
  stamp(sit_down(), :snow, "Expel")
  tab.click("Tear them up")
  expect tab.is_visible("Week 3 of 7")
  expect tab.texts(css(".in-town:has(.tag.expel) .name")) == ["Frost", "Snow"]
  expect notices(tab) == [nothing_torn_up]
}

type Question = start_over | go_back | follow_link

// Brings up a question about the season on the desk, and gives the season that a yes asks for.
fn ask(tab: BrowserTab, question: Question, take shown: Season) -> Season {
  match question {
    :start_over => {
      tab.click("Start over")
      Season(shown.year())
    }
    :go_back => {
      tab.click("Back a week")
      shown.go_back(shown.past.size)
      shown
    }
    :follow_link => {
      tab.visit(two_delays_link)
      muddle_through(:numbered(1742), [[(:sunshine, :delay)], [(:mud, :delay)]])
    }
  }
}

// The half-played 1742 after one more move. In the last, only the order of its stamps differs.
fn played_on() -> List<Season> {
  var stamped = half_played(), blotted = half_played(), opened = half_played()
  stamped.stamp(:snow, :delay)
  blotted.blot(:frost)
  opened.open_gate()
  var reordered = muddle_through(:numbered(1742), [
    [(:sunshine, :admit), (:seedlings, :admit), (:mud, :delay)],
    [(:wolf, :expel), (:mud, :admit)],
  ])
  reordered.stamp(:frost, :expel)
  [stamped, blotted, opened, Season(:numbered(1742)), reordered]
}

test "no yes tears up a year that has changed, whether or not the tab had heard of it" {
  set_time_limit(120s)
  (question, is_heard) = (each(Question.all), each(true, false))
  tab = sit_down()
  for elsewhere in played_on() {
    load(tab, half_played())

    // A link loads the page afresh, so it can only miss what's played after its question.
    is_missed = not is_heard and question != :follow_link
    if is_missed { load(tab, elsewhere, is_heard: false) }
    _ = ask(tab, question, half_played())
    if not is_missed { load(tab, elsewhere, is_heard: is_heard) }
    tab.click("Tear them up")
    expect saved_year(tab, :numbered(1742)) == json.encode(elsewhere)
    expect notices(tab) == [nothing_torn_up]
    tab.click("Dismiss")
    shown = tab.texts(css(".gate-bar, .tag"))
    tab.reload()
    expect tab.texts(css(".gate-bar, .tag")) == shown
  }
}

test "play in a different year stops no yes, and is kept" {
  set_time_limit(120s)
  var gentle = play(:gentle, [[:sunshine]])
  gentle.stamp(:mud, :admit)
  (question, own) = each(
    (Question.start_over, copy gentle),
    (Question.go_back, copy gentle),
    (Question.start_over, half_played()),
    (Question.go_back, half_played()),
    (Question.follow_link, half_played()),
  )
  wet_weeks = perfect_plan(:wet)[..each(0, 2)].list()
  tab = sit_down()
  load(tab, own)
  (other, label) = (sit_down(), on_desk(tab))
  wanted = ask(tab, question, own)
  choose(other, :wet)
  work(other, wet_weeks)
  stamp(other, :frost, "Expel")
  tab.click("Tear them up")
  for each_tab in [tab, other] {
    expect on_desk(each_tab) == label and notices(each_tab).is_empty()
    expect each_tab.is_visible("Week {wanted.current.number} of {own.year().week_count()}")
  }

  var wet = play(:wet, wet_weeks)
  wet.stamp(:frost, :expel)
  expect saved_year(tab, own.year()) == json.encode(wanted)
  expect saved_year(tab, :wet) == json.encode(wet)
  open_chooser(tab)
  first = if own.year() == :gentle and question == :go_back { "In week 1" } else { "Not begun" }
  expect tab.texts(css(".year i"))[..4]
    == [first, "Not begun", "In week {wet_weeks.size + 1}", "Not begun"]
}

test "a question stays up while another tab turns to a different year, wherever it was asked" {
  (link, presses, heading) = each(
    (winning_link, ["Redo from week 2"].list(), "Week 2 of 7"),
    (winning_link, ["Start over"].list(), "Week 1 of 7"),
    (week_3_link, ["Back a week"].list(), "Week 2 of 7"),
    (two_delays_link, ["Ask the dancers", "Go back to week 1"].list(), "Week 1 of 7"),
  )
  tab = open_tab(link)
  for press in presses { tab.click(press) }
  _ = open_tab("/?year=1066")
  wait(1s)
  tab.click("Tear them up")
  expect tab.is_visible(heading) and notices(tab).is_empty()
}

// Has two tabs act in the same instant, so that each works from what was stored before. The second
// is in a browser of its own, and its writes then land on top of the first one's.
fn at_once(saved: Map<Text, Text>, first: fn(BrowserTab), second: fn(BrowserTab)) -> BrowserTab {
  (tab, other) = (open_blank_tab(), open_blank_tab(browser: "other"))
  for each_tab in [tab, other] {
    for key in each_tab.stored_keys(:local) { each_tab.store(:local, key, none) }
    for key, text in saved { each_tab.store(:local, key, text) }
  }

  first(tab)
  second(other)
  written = storage_of(other)
  for key in saved.keys() + written.keys() {
    if written.get(key) != saved.get(key) { tab.store(:local, key, other.stored(:local, key)) }
  }

  other.close()
  tab
}

// The page wrote this when it kept every year under one key.
const wet_year_begun = `{"season":{"year":"wet","past":[],"current":[["sunshine","admit"]]},`
  + `"shelf":[{"year":"gentle","past":[],"current":[]}]}`

test "two links that are opened together both keep their seasons" {
  (second_link, listed) = each(
    ("/?year=1066&stamps=FZGZ2623", "The Year 1066, In week 3, The Year 1742, In week 3"),
    ("/?year=1066", "The Year 1742, In week 3"),
  )
  var links: List<Text> = [two_delays_link, second_link]
  if each(false, true) { links.reverse() }
  tab = at_once(
    Map.of(["career"], key => (Text(key), Text(wet_year_begun))),
    it => it.visit(links[0]),
    it => it.visit(links[1]),
  )
  for _ in 0..2 {
    open_chooser(tab)
    expect tab.texts(css(".begun b, .begun i")).join(", ") == listed and notices(tab).is_empty()
    tab.reload()
  }

  choose(tab, :wet)
  expect tab.texts(css(".in-queue:has(.tag.admit) .name")) == ["Sunshine"]
}

// Every way in which a tab comes to write the save, each with 1742 half played.
fn deeds_in_1742() -> List<List<Text>> {
  plain = "/?year=1742"
  [
    [plain],
    [plain, "Delay"],
    [plain, "Take back the stamp on Frost"],
    [plain, "Open the gate"],
    [plain, "Take back the stamp on Frost", "Back a week"],
    [plain, "Back a week", "Tear them up"],
    [plain, "Start over", "Tear them up"],
    [winning_link],
    [two_delays_link, "Tear them up"],
    [plain, "The Year 1742", "A mild year"],
    [plain, "The Year 1742", css("[data-year=early]")],
  ]
}

fn carry_out(tab: BrowserTab, steps: [Text]) {
  tab.visit(steps[0])
  for press in steps[1..] { tab.click(press) }
}

type Save = under_one_key | played_here | damaged

// Each has 1742 half played, the Wet Year in week 2 and the Frozen Year in week 3.
fn storage_with(save: Save) -> Map<Text, Text> {
  tab = open_blank_tab(browser: "earlier")
  text = save_of(half_played(), shelf: [play(:wet, [[:sunshine]]), play(:frozen, [[], []])])
  match save {
    :under_one_key => tab.store(:local, "career", text)
    :damaged => tab.store(:local, "career", text.replace(`[[],[]]`, `[[],[],[["bees","admit"]]]`))
    :played_here => {
      tab.visit(week_3_link)
      choose(tab, :wet)
      work(tab, [[:sunshine]])
      choose(tab, :frozen)
      work(tab, [[], []])
    }
  }

  storage_of(tab)
}

test "nothing that's done in one year costs another its stamps, even in the same instant" {
  set_time_limit(120s)
  saved = storage_with(each(Save.all))
  var stamped = play(:wet, [[:sunshine]])
  stamped.stamp(:mud, :admit)
  for steps in deeds_in_1742() {
    var in_1742 = ""
    tab = at_once(
      saved,
      it => {
        it.visit("/")
        choose(it, :wet)
        stamp(it, :mud, "Admit")
      },
      it => {
        carry_out(it, steps)
        in_1742 = saved_year(it, :numbered(1742))
      },
    )
    expect saved_year(tab, :numbered(1742)) == in_1742
    expect saved_year(tab, :wet) == json.encode(stamped)
    expect saved_year(tab, :frozen) == json.encode(play(:frozen, [[], []]))
    tab.close()
  }
}

// A tab with two weeks of 1742 that it had no room to save, though there's room now.
fn left_unsaved() -> BrowserTab {
  tab = open_tab("/?year=1742")
  tab.set_storage_full(true)
  work(tab, [[:sunshine], []])
  tab.set_storage_full(false)
  tab
}

test "unsaved play is kept while another tab saves a different year, and is saved after it" {
  tab = left_unsaved()
  other = open_tab("/")
  choose(other, :wet)
  work(other, [[:sunshine]])
  expect tab.is_visible("Week 3 of 7") and tab.count(css(".unsaved")) == 1
  work(tab, [[]])
  expect tab.count(css(".unsaved")) == 0
  expect saved_year(tab, :numbered(1742))
    == json.encode(play(:numbered(1742), [[:sunshine], [], []]))
  expect saved_year(tab, :wet) == json.encode(play(:wet, [[:sunshine]]))
}

test "unsaved play gives way to what another tab saves in the same year, and a notice says so" {
  tab = left_unsaved()
  load(tab, half_played(), is_heard: each(true, false))
  choose(tab, :numbered(1742))
  expect notices(tab)
    == ["Another tab has played The Year 1742, and that replaces what couldn’t be saved here."]
  expect tab.is_visible("1 of 2 crossings") and tab.count(css(".unsaved")) == 0
  expect saved_year(tab, :numbered(1742)) == json.encode(half_played())
}
