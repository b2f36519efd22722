import test_tabs { css }
import ../clerk { load, sit_down, work }
import ../rules/plain { harvests_of, stays_in, to_meet, to_part }
import ../rules/playing { drawn_season, tried_years }

with test_tabs

test "villagers send thanks and complaints, and each letter gives its reason" {
  tab = sit_down()
  work(tab, [[:sunshine], [:snow, :seedlings], [:frost]])
  expect tab.texts(css(".letter h3")) == [
    "A complaint: Potatoes",
    "Thanks: Syrup",
    "A complaint: Barley",
    "A hopeful note: Syrup",
    "Thanks: Trout",
    "To the new clerk",
  ]
  expect tab.texts(css(".letter small")) == [
    "Frost and Mud can’t have their time together, with Frost gone.",
    "Frost and Sunshine met in weeks 1 and 2.",
    "Frost and Seedlings met without Snow in week 2.",
    "Frost and Sunshine met in week 1.",
    "Snow and Sunshine met in week 1.",
  ]
  expect tab.has_text(css(".news-spoiled"), "no blanket")
    and tab.has_text(css(".news-missed"), "clods")
}

test "a quiet week says so, and going back unsends its post" {
  tab = sit_down()
  work(tab, [[]])
  expect tab.is_visible("Nobody wrote.")
  tab.click("Back a week")
  expect not tab.is_visible("Nobody wrote.")
}

test "a complaint says whether time ran out or the travelers went" {
  tab = sit_down()
  work(tab, [[:frost, :blossom], [], []])

  // Mud's visa runs out in the week that the Seedlings are sent off.
  clerk.stamp(tab, :seedlings, "Expel")
  work(tab, [[], []])
  reasons = tab.texts(css(".news-missed small"))
  expect reasons[0] == "Time has run out for Blossom and Bees."
  expect reasons[3] == "Seedlings and Mud can’t have their time together, with both gone."
}

test "each failed harvest brings one complaint, which names its meeting" {
  set_time_limit(120s)
  year = each(tried_years)
  tab = sit_down()
  for seed in 0..12 {
    season = drawn_season(year, seed)
    (stays, last) = (stays_in(season), year.week_count())
    load(tab, season)
    titles = tab.texts(css(".news-missed h3, .news-spoiled h3"))
    reasons = tab.texts(css(".news-missed small, .news-spoiled small"))
    for harvest in harvests_of(year) {
      (need, danger) = (to_meet(harvest), to_part(harvest).in_year(year))
      (is_met, is_parted) = (need.are_kept(stays, last), danger.are_kept(stays, last))
      title = "A complaint: {harvest.title}"
      expect titles.count(other => other == title) == Int(not is_met or not is_parted)
      reason = reasons[titles.find(title) else continue]

      // The villager writes as soon as the pair have had one week too many.
      tells_of_spoiling =
        not is_parted and reason == danger.told(danger.weeks(stays, last)[..danger.most + 1])
      pair = "{need.first.title} and {need.second.title}"
      tells_of_missing = not is_met
        and (reason.starts_with("{pair} can’t") or reason == "Time has run out for {pair}.")
      expect tells_of_spoiling or tells_of_missing
    }
  }
}
