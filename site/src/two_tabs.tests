// Two tabs that act in the same instant. A browser has no lock on its storage, so each works from
// what was there before, and hears of the other's writes only afterward.
import test_tabs { BrowserTab, css, open_blank_tab }
import ./clerk { choose, notices, open_chooser, storage_of }

with test_tabs

// The second tab is in a browser of its own, so that neither hears the other. Its writes then land
// on top of the first one's.
fn at_once(saved: Map<Text, Text>, first: fn(BrowserTab), second: fn(BrowserTab)) -> BrowserTab {
  (tab, other) = (open_blank_tab(), open_blank_tab(browser: "other"))
  for each_tab in [tab, other] {
    for key in each_tab.stored_keys(:local) { each_tab.store(:local, key, none) }
    for key, text in saved { each_tab.store(:local, key, text) }
  }

  first(tab)
  second(other)
  written = storage_of(other)
  for key in saved.keys() + written.keys() {
    if written.get(key) != saved.get(key) { tab.store(:local, key, other.stored(:local, key)) }
  }

  other.close()
  tab
}

// The page wrote this when it kept every year under one key.
const wet_year_begun = `{"season":{"year":"wet","past":[],"current":[["sunshine","admit"]]},`
  + `"shelf":[{"year":"gentle","past":[],"current":[]}]}`

test "two links that are opened together both keep their seasons" {
  (second_link, listed) = each(
    ("/?year=1066&stamps=FZGZ2623", "The Year 1066, In week 3, The Year 1742, In week 3"),
    ("/?year=1066", "The Year 1742, In week 3"),
  )
  var links: List<Text> = ["/?year=1742&stamps=FZGZ0929", second_link]
  if each(false, true) { links.reverse() }
  tab = at_once(
    Map.of(["career"], key => (Text(key), Text(wet_year_begun))),
    it => it.visit(links[0]),
    it => it.visit(links[1]),
  )
  for _ in 0..2 {
    open_chooser(tab)
    expect tab.texts(css(".begun b, .begun i")).join(", ") == listed and notices(tab).is_empty()
    tab.reload()
  }

  choose(tab, :wet)
  expect tab.texts(css(".in-queue:has(.tag.admit) .name")) == ["Sunshine"]
}
