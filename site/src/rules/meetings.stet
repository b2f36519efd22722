// Finds the weeks in which two travelers were in town together.
import ./travelers { Roll, Traveler }

// A week doesn't count as a meeting if the chaperone was in town too.
pub data Meeting { first: Traveler, second: Traveler, chaperone: Traveler? = none }

pub fn Meeting.involves(self, who: Traveler) -> Bool { who == @first or who == @second }

pub fn Meeting.happens_in(self, roll: Roll) -> Bool {
  claim result
    == (roll.place(@first) == :town and roll.place(@second) == :town and every who: Traveler {
      if @chaperone == who { roll.place(who) != :town }
    })

  is_chaperoned = @chaperone is some(who) and roll.is_in_town(who)
  roll.is_in_town(@first) and roll.is_in_town(@second) and not is_chaperoned
}

// The first roll is week 1's.
pub fn Meeting.weeks(self, rolls: [Roll]) -> List<Int> {
  claim every week in result { 1 <= week <= rolls.size and @happens_in(rolls[week - 1]) }
  claim every i, roll in rolls {
    if @happens_in(roll) { result.has(i + 1) }
  }

  claim result.size == rolls.count(roll => @happens_in(roll))
  claim is_ascending(result)

  var weeks = List<Int>()
  for i, roll in rolls {
    if @happens_in(roll) { weeks.push(i + 1) }
  }

  weeks
}

// Each week is later than the one before it, so none is there twice.
pub spec fn is_ascending(weeks: [Int]) -> Bool {
  every i in 1..weeks.size { weeks[i - 1] < weeks[i] }
}
