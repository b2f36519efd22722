import test_tabs { css }
import ../clerk { choose, load, sit_down, weeks_drawn, work }
import ../rules/plain { not_yet, stays_in }
import ../rules/playing { drawn_season, tried_years }
import ../rules/travelers { Place }
import ../rules/years { Year }

with test_tabs

test "the register draws each stay, and what's left of each visa" {
  tab = sit_down()
  work(tab, [[:sunshine], [:frost, :mud], [:sunshine]])
  expect weeks_drawn(tab, ".stay-frost .present") == [1]
  expect weeks_drawn(tab, ".stay-sunshine .present") == [1, 2]
  expect weeks_drawn(tab, ".stay-mud .present") == [2, 3]
  expect weeks_drawn(tab, ".stay-mud .visa") == []
  expect weeks_drawn(tab, ".stay-seedlings .visa") == [4, 5]
  expect tab.texts(css(".now")) == ["4"]
  expect tab.texts(css(".limits b")) == ["2", "2", "2", "2", "3", "2"]
}

table limits_shown(year: Year) -> Str {
  :gentle => "222232"
  :early  => "2222222"
  :wet    => "12223331"
  :frozen => "23023322"
  else    => "33233202"  // This is 1999.
}

// The weeks of the visa of each of Spring's followers, in the register's order.
table visas_shown(year: Year) -> List<Str> {
  :gentle => ["1234", "1234", "2345", "1234", "3456"]
  :early  => ["123", "234", "1", "234", "345", "456"]
  :wet    => ["123", "1234", "456", "123", "3456", "34567", "5678"]
  :frozen => ["2345", "2345", "1234", "4567", "123", "56", "567"]
  else    => ["12", "2", "4567", "4567", "1", "4", "45"]
}

test "each year begins with its own limits and visas" {
  year = each(years.old_four + [Year.numbered(1999)])
  tab = sit_down()
  load(tab, Season(year))
  expect tab.texts(css(".limits b")).join("") == limits_shown(year)
  for i, who in year.cast().filter(who => not who.follows_winter) {
    visa = visas_shown(year)[i]
    expect weeks_drawn(tab, ".stay-{who.name} .visa").map(week => "{week}").join("") == match year {
      :frozen => visa.replace("3", "")
      :numbered(1999) => visa.replace("7", "")
      else => "{visa}"
    }

    (first, last) = (Char(visa[0]), Char(visa[visa.size - 1]))
    dates = if first == last { "week {first} only" } else { "weeks {first} to {last}" }
    clerk.call(tab, who)
    expect tab.texts(css(".particulars")) == ["In the queue · Visa for {dates}"]
  }
}

// Works out where someone is from their stamps and their visa alone.
fn place_of(who: Traveler, season: Season) -> Place {
  (stay, last) = (stays_in(season)[Int(who)], season.past.size)
  if stay.covers(last) { return :town }
  is_unstamped = stay.came == not_yet and stay.left == not_yet
  if is_unstamped and season.year().visa(who) is some(visa) and visa.last > last {
    :queue
  } else {
    :gone
  }
}

test "partway through a drawn season, the register, the papers and the view agree with its stamps" {
  set_time_limit(120s)
  year = each(tried_years)
  tab = sit_down()
  for last in 1..=year.week_count() {
    var season = drawn_season(year, last)
    season.go_back(last + 1)
    load(tab, season)
    stays = stays_in(season)
    expect tab.texts(css(".index-tab small"))
      == year.cast().map(who => "{place_of(who, season).name}")
    expect tab.count(css(".in-gone")) == year.cast().count(who => place_of(who, season) == :gone)
    for place in [Place.town, Place.queue] {
      there = year.cast().filter(who => place_of(who, season) == place)
      expect tab.texts(css(".in-{place.name} .name")) == there.map(who => "{who.title}")
    }

    for who in year.cast() {
      expect weeks_drawn(tab, ".stay-{who.name} .present") == stays[Int(who)].weeks(last)
    }
  }
}
