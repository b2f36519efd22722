import test_tabs { css }
import ../clerk { sit_down, work }

with test_tabs

test "everyone stands where the stamps have put them" {
  tab = sit_down()
  work(tab, [[:frost, :mud]])
  expect tab.texts(css(".in-town .name")) == ["Snow", "Long Evenings", "Mud"]
  expect tab.texts(css(".in-queue .name")) == ["Sunshine", "Seedlings", "Blossom", "Bees"]
  expect tab.count(css(".in-gone")) == 1
  expect tab.texts(css(".tag")) == ["From week 3"]
}

test "the weather and the chant follow who is in town" {
  tab = sit_down()
  expect tab.count(css(".flake")) > 0 and tab.count(css(".puddle")) == 0
  work(tab, [[:snow, :mud], [:evenings]])
  expect tab.count(css(".flake")) == 0 and tab.count(css(".puddle")) > 0
  expect tab.texts(css(".chant")) == ["Hoo! Hah! Out, Frost, out!"]
}

test "clicking a traveler calls them to the desk" {
  tab = sit_down()
  tab.click(css(".name", text: "Blossom"))
  expect tab.texts(css(".passport h2")) == ["Blossom"]
}
