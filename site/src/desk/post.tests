import test_tabs { css }
import ../clerk { sit_down, work }

with test_tabs

test "villagers send thanks and complaints, and each letter gives its reason" {
  tab = sit_down()
  work(tab, [[:sunshine], [:snow, :seedlings], [:frost]])
  expect tab.texts(css(".letter h3")) == [
    "A complaint: Potatoes",
    "Thanks: Syrup",
    "A complaint: Barley",
    "A hopeful note: Syrup",
    "Thanks: Trout",
    "To the new clerk",
  ]
  expect tab.texts(css(".letter small")) == [
    "Frost and Mud can’t have their time together, with Frost gone.",
    "Frost and Sunshine met in weeks 1 and 2.",
    "Frost and Seedlings met without Snow in week 2.",
    "Frost and Sunshine met in week 1.",
    "Snow and Sunshine met in week 1.",
  ]
  expect tab.has_text(css(".news-spoiled"), "no blanket")
    and tab.has_text(css(".news-missed"), "clods")
}

test "a quiet week says so, and going back unsends its post" {
  tab = sit_down()
  work(tab, [[]])
  expect tab.is_visible("Nobody wrote.")
  tab.click("Back a week")
  expect not tab.is_visible("Nobody wrote.")
}

test "a complaint says whether time ran out or the travelers went" {
  tab = sit_down()
  work(tab, [[:frost, :blossom], [], []])

  // Mud's visa runs out in the week that the Seedlings are sent off.
  clerk.stamp(tab, :seedlings, "Expel")
  work(tab, [[], []])
  reasons = tab.texts(css(".news-missed small"))
  expect reasons[0] == "Time has run out for Blossom and Bees."
  expect reasons[3] == "Seedlings and Mud can’t have their time together, with both gone."
}
