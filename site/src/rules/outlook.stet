// How a harvest stands partway through a season, and the news of it that each week brings.
import ./harvests { Harvest, at_stake }
import ./season { Season }
import ./travelers { Roll, Traveler }
import ./years { Year }

// A promised harvest has had the meeting that it needs, but can still be spoiled.
pub type Outlook = waiting | promised | missed | spoiled

pub fn Outlook.is_lost(self) -> Bool { self is :missed | :spoiled }

pub fn outlook_for(harvest: Harvest, year: Year, rolls: [Roll]) -> Outlook {
  // What the desk says at the end of the season is what the almanac says.
  claim (result == :promised) == (harvest.outcome(rolls) is :good)
  claim if rolls.size >= year.week_count() { result != :waiting }
  claim (result == :spoiled)
    == any fault in harvest.outcome(rolls).faults() { fault.blame == :not_prevented }

  (need, danger) = (harvest.need(), harvest.danger())
  if danger.meeting.weeks(rolls).size > danger.at_most { return :spoiled }
  weeks_short = need.at_least - need.meeting.weeks(rolls).size
  if weeks_short <= 0 { return :promised }

  has_one_gone = rolls.last() is some(now)
    and (now.place(need.meeting.first) == :gone or now.place(need.meeting.second) == :gone)
  if has_one_gone or weeks_short > year.week_count() - rolls.size { :missed } else { :waiting }
}

// A harvest that's called lost in one week is still lost in every later one, whatever is stamped.
// The letters count on that to stop, and the dancers to cut their search short.
pub proof fn lost_stays_lost(harvest: Harvest, season: Season, earlier: Int, later: Int) {
  require 0 <= earlier <= later <= season.past.size
  decreases later

  spec rolls = season.rolls()
  claim if outlook_for(harvest, season.year(), rolls[..earlier]).is_lost() {
    outlook_for(harvest, season.year(), rolls[..later]).is_lost()
  }

  if earlier < later {
    lost_stays_lost(harvest, season, earlier, later - 1)
    lost_a_week_later(harvest, season.year(), rolls[..later])
  }
}

proof fn lost_a_week_later(harvest: Harvest, year: Year, rolls: [Roll]) {
  require 1 <= rolls.size <= year.week_count()
  require rolls.size == 1 or every who: Traveler {
    if rolls[rolls.size - 2].place(who) == :gone { rolls[rolls.size - 1].place(who) == :gone }
  }

  claim if outlook_for(harvest, year, rolls[..rolls.size - 1]).is_lost() {
    outlook_for(harvest, year, rolls).is_lost()
  }
}

pub type News = begun | promised | warning | missed | spoiled

pub data Letter { key harvest: Harvest, news: News }

// The letters that come at the end of the last of these weeks.
pub fn letters(year: Year, rolls: [Roll]) -> List<Letter> {
  at_stake(year).filter_map(harvest => Letter { harvest, news: try news_of(harvest, year, rolls) })
}

// A villager writes at most once a week, and stops once the harvest is lost.
fn news_of(harvest: Harvest, year: Year, rolls: [Roll]) -> News? {
  // A complaint comes in the week that the harvest is lost, and nothing comes after it.
  spec was_lost = rolls.is_empty() or outlook_for(harvest, year, rolls[..rolls.size - 1]).is_lost()
  claim if was_lost { result is none }
  claim (result == :missed) == (not was_lost and outlook_for(harvest, year, rolls) == :missed)
  claim (result == :spoiled) == (not was_lost and outlook_for(harvest, year, rolls) == :spoiled)

  latest = try rolls.last()
  before = outlook_for(harvest, year, rolls[..rolls.size - 1])
  if before.is_lost() { return none }
  match outlook_for(harvest, year, rolls) {
    :spoiled => :spoiled
    :missed => :missed
    _ if rolls.size < year.week_count() and harvest.danger().meeting.happens_in(latest) => :warning
    :promised if before == :waiting => :promised
    :waiting if harvest.need().meeting.happens_in(latest) => :begun
    else => none
  }
}
