// Helpers that play seasons for the other tests.
import ./season { Season }
import ./travelers { Stamp, Traveler }
import ./years { Year }

// Sends each week's travelers through the gate: in if they're queuing, and out if they're in town.
pub fn play(year: Year, weeks: List<List<Traveler>>) -> Season {
  var season = Season(year)
  for crossers in weeks {
    for who in crossers {
      season.stamp(who, if season.place(who) == :town { :expel } else { :admit })
    }

    season.open_gate()
  }

  season
}

// Tries any stamps at all, and carries on past those that are refused.
pub fn muddle_through(year: Year, weeks: List<List<(Traveler, Stamp)>>) -> Season {
  var season = Season(year)
  for stamps in weeks {
    for (who, stamp) in stamps {
      season.stamp(who, stamp) catch _ { continue }
    }

    season.open_gate()
  }

  season
}
