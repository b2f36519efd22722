import test_tabs { css }
import ../clerk { finish }

test "the pictures show which harvests failed, and who stayed" with test_tabs {
  tab = finish([[:sunshine], [:blossom], [:mud], [:frost], [:snow], [:bees]])
  barren = Harvest.all.filter(harvest => tab.count(css(".field-{harvest.name}.barren")) == 1)
  expect barren == [:trout, :honey, :barley, :apples]
  expect tab.count(css(".wheel .lost")) == 4 and tab.count(css(".wheel .withered")) == 4
  expect tab.count(css(".plate.spring .resident")) == 2
    and tab.count(css(".plate.winter .resident")) == 0
  expect tab.attribute(css(".plate.spring"), "aria-label")
    == "The valley, with plenty of syrup and no trout"
}
