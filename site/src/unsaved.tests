// Play that the browser has no room for. two_tabs.tests has what another tab does to it.
import json
import random
import test_tabs { BrowserTab, css, open_tab, wait }
import ./clerk {
  Screen, choose, expect_captions_in_view, link_to, load, notices, on_desk, open_chooser, open_with,
  save_with_early_bees, saved_year, sit_down, stamp, week_3_link, work,
}
import ./rules/career { Career }
import ./rules/playing { half_played, play }
import ./rules/travelers { Traveler }
import ./rules/years { Year }

with test_tabs

fn says_unsaved(tab: BrowserTab) -> Bool { tab.has_text(css("main"), "Your play isn’t saved") }

fn with_no_room() -> BrowserTab {
  tab = open_tab("/?year=1742")
  tab.set_storage_full(true)
  tab
}

test "the desk says that play isn't saved, until it is" {
  tab = with_no_room()
  expect not says_unsaved(tab)
  stamp(tab, :sunshine, "Admit")
  expect says_unsaved(tab) and notices(tab).is_empty()
  work(tab, [[:seedlings], [], []])
  expect tab.is_visible("Week 4 of 7") and says_unsaved(tab)
  tab.set_storage_full(false)
  work(tab, [[]])
  expect not says_unsaved(tab)
  tab.reload()
  expect tab.is_visible("Week 5 of 7") and not says_unsaved(tab)
}

test "the almanac says that play isn't saved" {
  tab = with_no_room()
  work(tab, List.filled(7, []))
  tab.click("Read the almanac")
  expect tab.is_visible("0 of 11 harvests gathered") and says_unsaved(tab)
}

test "unsaved play can be copied as a link, and is still unsaved" {
  tab = with_no_room()
  for who in [Traveler.sunshine, Traveler.mud] {
    stamp(tab, who, "Delay")
    work(tab, [[]])
  }

  tab.click("Copy with stamps")
  expect tab.copied() is some(link) and link.ends_with("?year=1742&stamps=FZGZN0040929")
  expect tab.is_visible("Week 3 of 7") and says_unsaved(tab)
}

test "starting over leaves nothing to save, though there's still no room" {
  tab = with_no_room()
  work(tab, [[:sunshine]])
  expect says_unsaved(tab)
  tab.click("Start over")
  tab.click("Tear them up")
  expect on_desk(tab) == "The Year 1742" and tab.is_visible("Week 1 of 7")
  expect tab.is_disabled("Start over") and not says_unsaved(tab) and notices(tab).is_empty()
}

test "a season can be played while nothing can be saved" {
  tab = sit_down()
  tab.set_storage_full(true)
  work(tab, [[:sunshine], [:mud]])
  expect tab.is_visible("Week 3 of 6") and says_unsaved(tab)
  expect tab.texts(css(".in-town .name")) == ["Frost", "Snow", "Long Evenings", "Sunshine", "Mud"]
}

test "a link's season can be played while nothing can be saved" {
  tab = sit_down()
  tab.set_storage_full(true)
  tab.visit(link_to(half_played()))
  work(tab, [[:snow]])
  expect tab.is_visible("Week 4 of 7") and says_unsaved(tab)
}

test "a rescued year can be played while nothing can be saved, and the old text is kept" {
  tab = open_with(save_with_early_bees())
  tab.set_storage_full(true)
  work(tab, [[:mud], []])
  expect tab.is_visible("Week 4 of 8") and tab.stored(:local, "career") == save_with_early_bees()
  expect tab.stored_keys(:local) == ["career"]
  tab.set_storage_full(false)
  work(tab, [[]])
  tab.reload()
  expect tab.is_visible("Week 5 of 8") and notices(tab).is_empty()
  expect tab.stored(:local, "career.unread") == save_with_early_bees()
}

test "drawing a year loses no stamps that couldn't be saved" {
  tab = sit_down()
  work(tab, [[]])
  tab.set_storage_full(true)
  choose(tab, :numbered(1742))
  work(tab, [[], []])
  open_chooser(tab)
  tab.click("A mild year")
  open_chooser(tab)
  expect tab.texts(css(".begun b, .begun i")) == ["The Year 1742", "In week 3"]
}

test "making room by clearing the browser's storage doesn't cost the unsaved play" {
  tab = open_tab(week_3_link)
  tab.set_storage_full(true)
  work(tab, [[:snow]])
  tab.set_storage_full(false)
  for key in tab.stored_keys(:local) { tab.store(:local, key, none) }
  work(tab, [[]])
  tab.reload()
  expect tab.is_visible("Week 5 of 7")
}

const drawn_years = [Year.gentle, Year.numbered(1742)]

// Takes a drawn step in the page, and the same one in a career that's never saved.
fn take_step(tab: BrowserTab, edit career: Career, edit rng: random.Rng) {
  shown = career.season()
  match rng.below(6) {
    0 => {
      year = drawn_years[rng.below(drawn_years.size)]
      choose(tab, year)
      expect career.apply(:turn_to(year))
    }
    1 if shown.is_begun() => {
      tab.click("Start over")
      tab.click("Tear them up")
      expect career.apply(:start_over(shown))
    }
    2 if not shown.is_over() => {
      stamp(tab, :frost, "Delay")
      expect career.apply(:play(shown, :stamp(:frost, :delay)))
    }
    else => {
      tab.press("g")
      wait(2s)
      expect career.apply(:play(shown, :open_gate))
    }
  }
}

fn is_stored(tab: BrowserTab, career: Career) -> Bool {
  (tab.stored(:local, "career/desk") else "gentle") == career.year().name()
    and drawn_years.all(year => saved_year(tab, year) == json.encode(career.season_of(year)))
}

test "the page says that play isn't saved just when a reload would lose some, in any year" {
  set_time_limit(120s)
  var rng = random.new(each(0..3)), career = Career(), seen = Set<Bool>()
  tab = open_tab("/")
  for _ in 0..40 {
    if rng.below(3) == 0 { tab.set_storage_full(rng.below(2) == 0) }
    take_step(tab, edit career, edit rng)
    if tab.is_visible("Dismiss") { tab.click("Dismiss") }
    expect says_unsaved(tab) == not is_stored(tab, career)
    seen.add(says_unsaved(tab))
  }

  expect seen.size == 2
}

test "the words are in view, and cover no button or caption, however the gate bar grows" {
  set_time_limit(120s)
  screen = each(Screen.all)
  tab = open_tab("/")
  tab.resize(screen.width, screen.height)
  for passed in 0..7 {
    // With nobody admitted, the bar has every last call as well as a full gate.
    season = play(:numbered(1742), List.filled(passed, []))
    tab.set_storage_full(false)
    load(tab, season)
    tab.reload()
    tab.set_storage_full(true)
    for who in season.all_in(:town)[..season.current.limit()] { stamp(tab, who, "Expel") }
    expect says_unsaved(tab) and notices(tab).is_empty()
    words = tab.bounding_box(css(".unsaved"))
    expect 0.0 <= words.x and words.x + words.width <= F64(screen.width)
    expect 0.0 <= words.y and words.y + words.height <= F64(screen.height)
    expect tab.bounding_boxes(css(".masthead button, .gate-bar button, .stamp"))
      .all(box => not box.overlaps(words))
    expect_captions_in_view(tab, season.year(), screen)
  }
}
