import test_tabs { BrowserTab, css, open_tab }
import ./clerk { notices, stamp, work }

with test_tabs

fn says_unsaved(tab: BrowserTab) -> Bool { tab.has_text(css("main"), "Your play isn’t saved") }

fn with_no_room() -> BrowserTab {
  tab = open_tab("/?year=1742")
  tab.set_storage_full(true)
  tab
}

test "the desk says that play isn't saved, until it is" {
  tab = with_no_room()
  expect not says_unsaved(tab)
  stamp(tab, :sunshine, "Admit")
  expect says_unsaved(tab) and notices(tab).is_empty()
  work(tab, [[:seedlings], [], []])
  expect tab.is_visible("Week 4 of 7") and says_unsaved(tab)
  tab.set_storage_full(false)
  work(tab, [[]])
  expect not says_unsaved(tab)
  tab.reload()
  expect tab.is_visible("Week 5 of 7") and not says_unsaved(tab)
}

test "the almanac says that play isn't saved" {
  tab = with_no_room()
  work(tab, List.filled(7, []))
  tab.click("Read the almanac")
  expect tab.is_visible("0 of 11 harvests gathered") and says_unsaved(tab)
}
