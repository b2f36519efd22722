// How a harvest stands partway through a season, and the news of it that each week brings.
import ./harvests { Harvest, at_stake }
import ./travelers { Roll }
import ./years { Year }

// A promised harvest has had the meeting that it needs, but can still be spoiled.
pub type Outlook = waiting | promised | missed | spoiled

pub fn Outlook.is_lost(self) -> Bool { self is :missed | :spoiled }

pub fn outlook_for(harvest: Harvest, year: Year, rolls: [Roll]) -> Outlook {
  // What the desk says at the end of the season is what the almanac says.
  claim (result == :promised) == (harvest.outcome(rolls) is :good)
  claim if rolls.size >= year.week_count() { result != :waiting }

  (need, danger) = (harvest.need(), harvest.danger())
  if danger.meeting.weeks(rolls).size > danger.at_most { return :spoiled }
  weeks_short = need.at_least - need.meeting.weeks(rolls).size
  if weeks_short <= 0 { return :promised }

  has_one_gone = rolls.last() is some(now)
    and (now.place(need.meeting.first) == :gone or now.place(need.meeting.second) == :gone)
  if has_one_gone or weeks_short > year.week_count() - rolls.size { :missed } else { :waiting }
}

pub type News = begun | promised | warning | missed | spoiled

pub data Letter { key harvest: Harvest, news: News }

// The letters that come at the end of the last of these weeks.
pub fn letters(year: Year, rolls: [Roll]) -> List<Letter> {
  at_stake(year).filter_map(harvest => Letter { harvest, news: try news_of(harvest, year, rolls) })
}

// A villager writes at most once a week, and stops once the harvest is lost.
fn news_of(harvest: Harvest, year: Year, rolls: [Roll]) -> News? {
  latest = try rolls.last()
  before = outlook_for(harvest, year, rolls[..rolls.size - 1])
  if before.is_lost() { return none }
  match outlook_for(harvest, year, rolls) {
    :spoiled => :spoiled
    :missed => :missed
    _ if rolls.size < year.week_count() and harvest.danger().meeting.happens_in(latest) => :warning
    :promised if before == :waiting => :promised
    :waiting if harvest.need().meeting.happens_in(latest) => :begun
    else => none
  }
}
