import test_tabs { css }
import ../clerk { call, choose, sit_down, work }
import ../rules/season { Season }
import ../rules/travelers { Traveler }

with test_tabs

test "the list counts the weeks that each pair has had" {
  tab = sit_down()
  expect tab.texts(css(".standing b"))
    == ["Syrup", "Trout", "Honey", "Barley", "Apples", "Potatoes", "Weddings"]
  expect tab.texts(css(".clash small"))[1] == "1 week’s grace left"
  work(tab, [[:sunshine, :blossom], [:frost, :mud]])
  expect tab.texts(css(".standing small"))
    == ["missed", "on course", "waiting", "waiting", "spoiled", "missed", "on course"]
  expect tab.texts(css(".need small")) == [
    "1 of 2 weeks", "1 of 1 week", "0 of 1 week", "0 of 2 weeks", "0 of 2 weeks", "0 of 1 week",
    "1 of 1 week",
  ]
  expect tab.texts(css(".clash small")) == [
    "nobody this year",
    "0 weeks’ grace left",
    "always",
    "unless Snow is in",
    "met for 1 week",
    "nobody this year",
    "nobody this year",
  ]
}

test "the meetings of the traveler at the desk are picked out" {
  tab = sit_down()
  call(tab, :blossom)
  expect tab.texts(css(".need .relevant .names")) == ["Blossom & Bees", "Long Evenings & Blossom"]
  expect tab.texts(css(".clash .relevant .names")) == ["Frost & Blossom"]
}

test "two weeks' grace are counted down, and then the harvest is spoiled" {
  tab = sit_down()
  choose(tab, :early)
  cabbages = 7
  var shown = List<(Text, Text)>()
  weeks: List<List<Traveler>> = [[:seedlings], [:lambs], [], []]
  for crossers in weeks {
    work(tab, [crossers])
    shown.push(
      (tab.texts(css(".clash small"))[cabbages], tab.texts(css(".standing small"))[cabbages])
    )
  }

  expect shown == [
    ("2 weeks’ grace left", "on course"),
    ("1 week’s grace left", "on course"),
    ("0 weeks’ grace left", "on course"),
    ("met for 3 weeks", "spoiled"),
  ]
}

test "a chaperone is offered only in a year when they come" {
  tab = sit_down()
  (barley, potatoes) = (3, 5)
  clerk.load(tab, Season(:numbered(1535)))
  expect tab.texts(css(".standing b"))[barley] == "Barley"
  expect tab.texts(css(".standing b"))[potatoes] == "Potatoes"
  expect [barley, potatoes].all(row => tab.texts(css(".clash small"))[row] == "always")
  clerk.load(tab, Season(:numbered(1742)))
  expect tab.texts(css(".clash small")).filter(terms => terms.starts_with("unless"))
    == ["unless Snow is in", "unless North Wind is in"]
}
