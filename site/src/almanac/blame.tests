// Reads back every month of the almanac, and compares it with the plain version of the game.
import test_tabs { BrowserTab, css }
import ../clerk { load, sit_down, weeks_drawn }
import ../rules/harvests { Harvest }
import ../rules/plain { Stay, Terms, harvests_of, stays_in, to_meet, to_part }
import ../rules/playing { drawn_season, tried_years }
import ../rules/season { Season }
import ../rules/travelers { Traveler }
import ../rules/years { Year }

with test_tabs

type Finding = thanked | missed | not_prevented

table heading(finding: Finding) -> Str {
  :thanked       => "The meeting to thank"
  :missed        => "The meeting that was missed"
  :not_prevented => "The meeting that should have been prevented"
}

// What a harvest's month should say, in order.
fn findings(harvest: Harvest, season: Season) -> List<Finding> {
  (stays, last) = (stays_in(season), season.past.size)
  var found = List<Finding>()
  if not to_part(harvest).are_kept(stays, last) { found.push(:not_prevented) }
  if not to_meet(harvest).are_kept(stays, last) { found.push(:missed) }
  if found.is_empty() { [:thanked] } else { found }
}

fn caption(finding: Finding, terms: Terms, weeks: [Int]) -> Text {
  demand = match (finding, terms.fewest, terms.most) {
    (:thanked, _, _) => ""
    (:missed, 1, _) => " They needed 1 week together."
    (:missed, 2, _) => " They needed 2 weeks together."
    (:not_prevented, _, 0) => " Even one week was too many."
    (:not_prevented, _, 1) => " More than 1 week was too many."
    (:not_prevented, _, 2) => " More than 2 weeks was too many."
    else => panic("no harvest has such terms")
  }

  terms.told(weeks) + demand
}

fn check_figure(tab: BrowserTab, figure: Str, finding: Finding, terms: Terms, season: Season) {
  (stays, last) = (stays_in(season), season.past.size)
  weeks = terms.weeks(stays, last)
  expect tab.texts(css("{figure} figcaption b")) == [heading(finding)]
  expect tab.texts(css("{figure} figcaption p")) == [caption(finding, terms, weeks)]

  var charted: List<Traveler> = [terms.first, terms.second]
  if terms.chaperone is some(who) { charted.push(who) }
  expect tab.texts(css("{figure} .line[role=img]")) == charted.map(who => "{who.title}")
  for who in charted {
    row = "{figure} .stay-{who.name}"
    expect weeks_drawn(tab, "{row} .present") == stays[Int(who)].weeks(last)
    expect weeks_drawn(tab, "{row} .marked") == if terms.chaperone == who { [] } else { weeks }
  }
}

fn check_almanac(tab: BrowserTab, season: Season) {
  load(tab, season)
  tab.click("Read the almanac")
  harvests = harvests_of(season.year())
  failed = harvests.filter(harvest => findings(harvest, season) != [:thanked])
  expect tab.texts(css(".score"))
    == ["{harvests.size - failed.size} of {harvests.size} harvests gathered"]
  expect tab.texts(css(".failed h4")) == failed.map(harvest => "No {harvest.name}")
  expect tab.count(css(".month figure")) == harvests.sum(harvest => findings(harvest, season).size)
  for harvest in harvests {
    for i, finding in findings(harvest, season) {
      terms = if finding == :not_prevented {
        to_part(harvest).in_year(season.year())
      } else {
        to_meet(harvest)
      }

      check_figure(tab, ".of-{harvest.name} figure:nth-of-type({i + 1})", finding, terms, season)
    }
  }

  tab.click("Back to the desk")
}

test "drawn seasons show each harvest's pair, blame and weeks, in words and in charts" {
  set_time_limit(480s)
  year = each(tried_years)
  tab = sit_down()
  var seen = Set<(Harvest, Finding)>()
  for seed in 0..500 {
    season = drawn_season(year, seed)
    known = seen.size
    for harvest in harvests_of(year) {
      for finding in findings(harvest, season) { seen.add((harvest, finding)) }
    }

    // The page is slow beside the rules, so after a few it only gets seasons with something new.
    if seed < 8 or seen.size > known { check_almanac(tab, season) }
  }

  // Every harvest has been read back in each way that it can end.
  for harvest in harvests_of(year) {
    can_spoil = year.has(to_part(harvest).first) and year.has(to_part(harvest).second)
    expect seen.has((harvest, :thanked)) and seen.has((harvest, :missed))
    expect seen.has((harvest, :not_prevented)) == can_spoil
  }
}
