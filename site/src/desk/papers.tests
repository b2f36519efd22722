import test_tabs { BrowserTab, css }
import ../clerk { Screen, call, expect_captions_in_view, load, sit_down, stamp, work }
import ../rules/playing { drawn_season, tried_years }
import ../rules/season { Season }
import ../rules/years { Year }

with test_tabs

test "the tabs say where everyone is" {
  tab = sit_down()
  work(tab, [[:frost, :mud]])
  expect tab.texts(css(".index-tab small"))
    == ["gone", "town", "town", "queue", "town", "queue", "queue", "queue"]
}

test "a stamp marks the papers and gets an answer, and a second one replaces it" {
  tab = sit_down()
  stamp(tab, :mud, "Admit")
  expect tab.texts(css(".impression")) == ["Admitted"]
  expect tab.texts(css(".particulars")) == ["In the queue · Visa for weeks 1 to 4"]
  tab.click("Delay")
  expect tab.texts(css(".impression")) == ["Delayed"]
  expect tab.texts(css(".plea")) == ["“Right you are. I’ll stick around.”"]
  work(tab, [[]])
  call(tab, :mud)
  expect tab.count(css(".impression")) == 0 and tab.has_text(css(".plea"), "crust over")
}

test "each stamp says what it would do, or why it can't be used" {
  tab = sit_down()
  effects = css(".stamp small")
  call(tab, :bees)
  expect tab.texts(effects) == ["Visa not good yet", "Sent off for good", "Waits this week"]
  expect tab.is_disabled("Admit")
  work(tab, [[:frost], [], []])
  call(tab, :frost)
  expect tab.texts(effects) == ["Already gone", "Already gone", "Already gone"]
  stamp(tab, :snow, "Expel")
  expect tab.texts(effects) == ["Already in town", "Leaves for good", "Stays this week"]
  stamp(tab, :bees, "Admit")
  call(tab, :mud)
  expect tab.texts(effects) == ["No room at the gate", "Sent off for good", "Gives up and goes"]
}

test "calling the next traveler goes round, and skips those who have gone" {
  tab = sit_down()
  work(tab, [[:frost]])
  call(tab, :bees)
  tab.click("Next, please")
  expect tab.texts(css(".passport h2")) == ["Snow"]
}

test "opening the gate calls the first in the queue with a visa, or else someone who hasn't gone" {
  tab = sit_down()
  weeks: List<List<Traveler>> = [[:sunshine], [:mud], [:seedlings, :blossom], [:bees, :frost]]
  for i, crossers in weeks {
    work(tab, [crossers])
    expect tab.texts(css(".passport h2")) == [["Mud", "Seedlings", "Bees", "Snow"][i]]
  }
}

test "Mud says goodbye if he's delayed in his visa's last week, unless he's in town" {
  tab = sit_down()
  work(tab, [[], []])
  stamp(tab, :mud, "Delay")
  expect tab.texts(css(".plea")) == ["“Right you are. I’ll stick around.”"]
  work(tab, [[]])
  stamp(tab, :mud, "Delay")
  expect tab.texts(css(".plea"))
    == ["“Fair enough. I’ve left a bit on your carpet to remember me by.”"]
  tab.click("Back a week")
  tab.click("Tear them up")
  work(tab, [[:mud]])
  stamp(tab, :mud, "Delay")
  expect tab.is_visible("Week 4 of 6")
    and tab.texts(css(".plea")) == ["“Right you are. I’ll stick around.”"]
}

// A click scrolls to its target, so this measures from the top of the page.
fn foot_of_stamps(tab: BrowserTab) -> F64 {
  stamps = tab.bounding_box(css(".stamps"))
  stamps.y + stamps.height - tab.bounding_box(css(".masthead")).y
}

test "the warning that Mud will give up is in view on a laptop" {
  tab = sit_down()
  tab.resize(1366, 768)
  work(tab, [[], [], []])
  stamp(tab, :mud, "Delay")
  expect tab.is_visible("Gives up and goes") and foot_of_stamps(tab) <= 768.0
}

test "the stamps and their captions fit a laptop, whoever is at the desk in whichever week" {
  set_time_limit(120s)
  year = each(tried_years)
  tab = sit_down()
  tab.resize(1366, 768)
  for number in 1..=year.week_count() + 1 {
    var season = drawn_season(year, number)
    season.go_back(number)
    load(tab, season)
    for who in year.cast() {
      call(tab, who)
      expect foot_of_stamps(tab) <= 768.0
    }
  }
}

test "the tabs are all one size, however many travelers come" {
  set_time_limit(120s)
  tab = sit_down()
  numbered = [8, 9, 10, 11, 12].filter_map(
    size => years.numbered_years().first_where(year => year.cast().size == size)
  )
  for year in years.old_four + numbered {
    load(tab, Season(year))
    for width in [320, 390, 600, 920, 1366] {
      tab.resize(width, 800)
      boxes = tab.bounding_boxes(css(".papers [role=tab]"))
      expect boxes.size == year.cast().size and not tab.overflows_horizontally(css("html"))

      // A browser shares out a row in 64ths of a pixel.
      expect boxes.all(box => (box.width - boxes[0].width).abs() < 0.1)
      expect boxes.all(box => box.height == boxes[0].height)
    }
  }
}

test "in a year without Sunshine, the first in the queue is at the desk" {
  tab = sit_down()
  load(tab, Season(:numbered(1650)))
  expect tab.texts(css(".passport h2")) == ["Mud"]
  tab.click("Admit")
  expect tab.is_visible("Take back the stamp on Mud")
}

test "the stamps' captions fit a laptop under the annals' longest last call" {
  var longest = Season(:gentle), most_letters = 0
  for year in years.numbered_years() {
    var season = Season(year)
    while not season.is_over() {
      letters = phrases.names(year.cast().filter(who => season.current.is_last_call(who))).size
      if letters > most_letters { (longest, most_letters) = (copy season, letters) }
      season.open_gate()
    }
  }

  tab = sit_down()
  tab.resize(1366, 768)
  load(tab, longest)
  for who in longest.all_in(:town) { stamp(tab, who, "Expel") }
  expect tab.has_text(css(".last-call"), "Sunshine, Mud, Seedlings, Rain and Lambs")
  expect foot_of_stamps(tab) <= 768.0
}

test "the stamps' captions are in view at the desk of 1742, however a phone's gate bar grows" {
  set_time_limit(120s)
  screen = each(Screen.all)
  tab = sit_down()
  tab.resize(screen.width, screen.height)
  for passed in 0..7 {
    // With nobody admitted, the bar has every last call as well as a full gate.
    var season = playing.play(:numbered(1742), List.filled(passed, []))
    for who in season.all_in(:town)[..season.current.limit()] { season.stamp(who, :expel) }
    load(tab, season)
    expect_captions_in_view(tab, season.year(), screen)
  }
}
