import test_tabs { css }
import ../clerk { finish }
import ../rules/playing { play }

test "the pictures show which harvests failed, and who stayed" with test_tabs {
  tab = finish([[:sunshine], [:blossom], [:mud], [:frost], [:snow], [:bees]])
  barren = Harvest.all.filter(harvest => tab.count(css(".field-{harvest.name}.barren")) == 1)
  expect barren == [:trout, :honey, :barley, :apples]
  expect tab.count(css(".wheel .lost")) == 4 and tab.count(css(".wheel .withered")) == 4
  expect tab.count(css(".plate.spring .resident")) == 2
    and tab.count(css(".plate.winter .resident")) == 0
  expect tab.attribute(css(".plate.spring"), "aria-label")
    == "The valley, with plenty of syrup and no trout"
}

test "a quarter with no harvest at stake shows just the valley" with test_tabs {
  tab = clerk.sit_down()
  clerk.load(tab, play(:numbered(1535), List.filled(7, [])))
  tab.click("Read the almanac")
  expect tab.attribute(css(".plate.winter"), "aria-label") == "The valley"
}
