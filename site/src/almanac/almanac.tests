import test_tabs { css }
import ../clerk { finish, weeks_drawn }
import ../rules/playing { perfect_plan }

with test_tabs

test "a perfect season makes a golden year" {
  tab = finish(perfect_plan(:gentle))
  expect tab.texts(css(".score")) == ["7 of 7 harvests gathered"]
  expect tab.has_text(css(".verdict"), "A golden year") and tab.has_text(css(".verdict"), "hung up")
  expect tab.count(css(".failed")) == 0
  expect tab.texts(css(".of-apples figcaption p")) == ["Blossom and Bees met in weeks 5 and 6."]
}

test "each failed harvest names its meeting, and draws the weeks" {
  tab = finish([[:sunshine], [:blossom], [:mud], [:frost], [:snow], [:bees]])
  expect tab.texts(css(".score")) == ["3 of 7 harvests gathered"]
  expect tab.has_text(css(".verdict"), "A lean year")
    and tab.has_text(css(".verdict"), "rid of Long Evenings.")
  expect tab.texts(css(".failed h4")) == ["No trout", "No honey", "No barley", "No apples"]
  expect tab.texts(css(".failed figcaption p")) == [
    "Snow and Mud met in weeks 3 and 4. More than 1 week was too many.",
    "Bees and Long Evenings met in week 6. Even one week was too many.",
    "Seedlings and Mud never met. They needed 2 weeks together.",
    "Frost and Blossom met in weeks 2 and 3. Even one week was too many.",
    "Blossom and Bees met in week 6. They needed 2 weeks together.",
  ]
  expect tab.texts(css(".of-apples figcaption b"))
    == ["The meeting that should have been prevented", "The meeting that was missed"]
  expect tab.has_text(css(".of-trout .story"), "Slush")
    and tab.has_text(css(".of-barley .story"), "Nothing took root")

  // The story of a harvest that failed twice over is that of the meeting which is named first.
  expect tab.has_text(css(".of-apples .story"), "scorched brown")
  expect weeks_drawn(tab, ".of-trout .stay-snow .present") == [1, 2, 3, 4]
  expect weeks_drawn(tab, ".of-trout .stay-mud .marked") == [3, 4]
}

test "the chapters tell who stayed, who left and who never came" {
  tab = finish([[:mud], [:mud], [], [], [], []])
  expect tab.texts(css(".spring .opening")) == [
    "Snow lay behind the church until May, handing out peppermints. "
      + "Mud was shown out, and his route can be followed to this day. "
      + "Blossom never appeared, and the poets had to write about twigs.",
  ]
}

test "a different last week makes a different almanac" {
  tab = finish(perfect_plan(:gentle))
  tab.click("Back to the desk")
  tab.click("Back a week")
  clerk.work(tab, [[:bees]])
  tab.click("Read the almanac")
  expect tab.texts(css(".failed h4")) == ["No apples"]
}

test "the stamps are listed in order, and any week can be redone" {
  tab = finish([[:sunshine], [:mud, :frost], [], [], [], []])
  expect tab.texts(css(".given .entry")) == ["Admitted Sunshine", "Admitted Mud", "Expelled Frost"]
  tab.click("Redo from week 2")
  expect tab.is_visible("Week 2 of 6") and tab.is_visible("2 of 2 crossings")
}

test "a stamp that replaced another is listed when it was given" {
  tab = clerk.sit_down()
  clerk.stamp(tab, :sunshine, "Delay")
  clerk.stamp(tab, :mud, "Admit")
  clerk.stamp(tab, :sunshine, "Admit")
  tab.click("Open the gate")
  test_tabs.wait(2s)
  clerk.work(tab, [[], [], [], [], []])
  tab.click("Read the almanac")
  expect tab.texts(css(".given .entry")) == ["Admitted Mud", "Admitted Sunshine"]
}

test "a numbered year that passes unstamped gathers nothing, and names each missed meeting" {
  tab = clerk.sit_down()
  clerk.choose(tab, :numbered(1742))
  clerk.work(tab, List.filled(7, []))
  tab.click("Read the almanac")
  expect tab.texts(css(".score")) == ["0 of 11 harvests gathered"]
  expect tab.texts(css(".failed figcaption b")) == List.filled(11, "The meeting that was missed")
  expect tab.texts(css(".of-flour figcaption p"))
    == ["North Wind and Rain never met. They needed 1 week together."]
}
