// Two tabs that share one save.
import json
import test_tabs { BrowserTab, css, open_blank_tab, open_tab }
import ./clerk {
  choose, notices, open_chooser, save_of, saved_year, stamp, storage_of, two_delays_link,
  week_3_link, winning_link,
}
import ./rules/playing { half_played, play }

with test_tabs

// Has two tabs act in the same instant, so that each works from what was stored before. The second
// is in a browser of its own, and its writes then land on top of the first one's.
fn at_once(saved: Map<Text, Text>, first: fn(BrowserTab), second: fn(BrowserTab)) -> BrowserTab {
  (tab, other) = (open_blank_tab(), open_blank_tab(browser: "other"))
  for each_tab in [tab, other] {
    for key in each_tab.stored_keys(:local) { each_tab.store(:local, key, none) }
    for key, text in saved { each_tab.store(:local, key, text) }
  }

  first(tab)
  second(other)
  written = storage_of(other)
  for key in saved.keys() + written.keys() {
    if written.get(key) != saved.get(key) { tab.store(:local, key, other.stored(:local, key)) }
  }

  other.close()
  tab
}

// The page wrote this when it kept every year under one key.
const wet_year_begun = `{"season":{"year":"wet","past":[],"current":[["sunshine","admit"]]},`
  + `"shelf":[{"year":"gentle","past":[],"current":[]}]}`

test "two links that are opened together both keep their seasons" {
  (second_link, listed) = each(
    ("/?year=1066&stamps=FZGZ2623", "The Year 1066, In week 3, The Year 1742, In week 3"),
    ("/?year=1066", "The Year 1742, In week 3"),
  )
  var links: List<Text> = [two_delays_link, second_link]
  if each(false, true) { links.reverse() }
  tab = at_once(
    Map.of(["career"], key => (Text(key), Text(wet_year_begun))),
    it => it.visit(links[0]),
    it => it.visit(links[1]),
  )
  for _ in 0..2 {
    open_chooser(tab)
    expect tab.texts(css(".begun b, .begun i")).join(", ") == listed and notices(tab).is_empty()
    tab.reload()
  }

  choose(tab, :wet)
  expect tab.texts(css(".in-queue:has(.tag.admit) .name")) == ["Sunshine"]
}

// Every way in which a tab comes to write the save, each with 1742 half played.
fn deeds_in_1742() -> List<List<Text>> {
  plain = "/?year=1742"
  [
    [plain],
    [plain, "Delay"],
    [plain, "Take back the stamp on Frost"],
    [plain, "Open the gate"],
    [plain, "Take back the stamp on Frost", "Back a week"],
    [plain, "Back a week", "Tear them up"],
    [plain, "Start over", "Tear them up"],
    [winning_link],
    [two_delays_link, "Tear them up"],
    [plain, "The Year 1742", "A mild year"],
    [plain, "The Year 1742", css("[data-year=early]")],
  ]
}

fn carry_out(tab: BrowserTab, steps: [Text]) {
  tab.visit(steps[0])
  for press in steps[1..] { tab.click(press) }
}

type Save = under_one_key | played_here | damaged

// Each has 1742 half played, the Wet Year in week 2 and the Frozen Year in week 3.
fn storage_with(save: Save) -> Map<Text, Text> {
  tab = open_blank_tab(browser: "earlier")
  text = save_of(half_played(), shelf: [play(:wet, [[:sunshine]]), play(:frozen, [[], []])])
  match save {
    :under_one_key => tab.store(:local, "career", text)
    :damaged => tab.store(:local, "career", text.replace(`[[],[]]`, `[[],[],[["bees","admit"]]]`))
    :played_here => {
      tab.visit(week_3_link)
      choose(tab, :wet)
      clerk.work(tab, [[:sunshine]])
      choose(tab, :frozen)
      clerk.work(tab, [[], []])
    }
  }

  storage_of(tab)
}

test "nothing that's done in one year costs another its stamps, even in the same instant" {
  set_time_limit(120s)
  saved = storage_with(each(Save.all))
  var stamped = play(:wet, [[:sunshine]])
  stamped.stamp(:mud, :admit)
  for steps in deeds_in_1742() {
    var in_1742 = ""
    tab = at_once(
      saved,
      it => {
        it.visit("/")
        choose(it, :wet)
        stamp(it, :mud, "Admit")
      },
      it => {
        carry_out(it, steps)
        in_1742 = saved_year(it, :numbered(1742))
      },
    )
    expect saved_year(tab, :numbered(1742)) == in_1742
    expect saved_year(tab, :wet) == json.encode(stamped)
    expect saved_year(tab, :frozen) == json.encode(play(:frozen, [[], []]))
    tab.close()
  }
}

// A tab with two weeks of 1742 that it had no room to save, though there's room now.
fn left_unsaved() -> BrowserTab {
  tab = open_tab("/?year=1742")
  tab.set_storage_full(true)
  clerk.work(tab, [[:sunshine], []])
  tab.set_storage_full(false)
  tab
}

test "unsaved play is kept while another tab saves a different year, and is saved after it" {
  tab = left_unsaved()
  other = open_tab("/")
  choose(other, :wet)
  clerk.work(other, [[:sunshine]])
  expect tab.is_visible("Week 3 of 7") and tab.count(css(".unsaved")) == 1
  clerk.work(tab, [[]])
  expect tab.count(css(".unsaved")) == 0
  expect saved_year(tab, :numbered(1742))
    == json.encode(play(:numbered(1742), [[:sunshine], [], []]))
  expect saved_year(tab, :wet) == json.encode(play(:wet, [[:sunshine]]))
}

test "unsaved play gives way to what another tab saves in the same year, and a notice says so" {
  tab = left_unsaved()
  clerk.load(tab, half_played(), is_heard: each(true, false))
  choose(tab, :numbered(1742))
  expect notices(tab)
    == ["Another tab has played The Year 1742, and that replaces what couldn’t be saved here."]
  expect tab.is_visible("1 of 2 crossings") and tab.count(css(".unsaved")) == 0
  expect saved_year(tab, :numbered(1742)) == json.encode(half_played())
}

test "making room by clearing the browser's storage doesn't cost the unsaved play" {
  tab = open_tab(week_3_link)
  tab.set_storage_full(true)
  clerk.work(tab, [[:snow]])
  tab.set_storage_full(false)
  for key in tab.stored_keys(:local) { tab.store(:local, key, none) }
  clerk.work(tab, [[]])
  tab.reload()
  expect tab.is_visible("Week 5 of 7")
}
