import test_tabs { css }
import ../clerk { sit_down, weeks_drawn, work }

test "the register draws each stay, and what's left of each visa" with test_tabs {
  tab = sit_down()
  work(tab, [[:sunshine], [:frost, :mud], [:sunshine]])
  expect weeks_drawn(tab, ".stay-frost .present") == [1]
  expect weeks_drawn(tab, ".stay-sunshine .present") == [1, 2]
  expect weeks_drawn(tab, ".stay-mud .present") == [2, 3]
  expect weeks_drawn(tab, ".stay-mud .visa") == []
  expect weeks_drawn(tab, ".stay-seedlings .visa") == [4, 5]
  expect tab.texts(css(".now")) == ["4"]
  expect tab.texts(css(".limits b")) == ["2", "2", "2", "2", "3", "2"]
}
