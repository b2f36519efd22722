// Small pieces of English that the desk and the almanac share.
import ../rules/meetings { Meeting, is_ascending }
import ../rules/travelers { Place, Stamp, Traveler }

// Gives "a", "a and b" or "a, b and c".
pub fn listed(items: [Text]) -> Text {
  last = items.last() else return ""
  if items.size == 1 { last } else { "{items[..items.size - 1].join(", ")} and {last}" }
}

pub fn names(travelers: [Traveler]) -> Text { listed(travelers.map(who => "{who.title}")) }

pub fn weeks(numbers: [Int]) -> Text {
  proved require is_ascending(numbers)

  first = numbers.first() else return "no week"
  last = numbers[numbers.size - 1]
  if numbers.size == 1 { return "week {first}" }
  if numbers.size > 2 and last - first == numbers.size - 1 { return "weeks {first} to {last}" }
  "weeks {listed(numbers.map(number => "{number}"))}"
}

pub fn pair(meeting: Meeting) -> Text { names([meeting.first, meeting.second]) }

pub fn met(meeting: Meeting, numbers: [Int]) -> Text {
  proved require is_ascending(numbers)

  if numbers.is_empty() { return "{pair(meeting)} never met" }
  alone = if meeting.chaperone is some(who) { " without {who.title}" } else { "" }
  "{pair(meeting)} met{alone} in {weeks(numbers)}"
}

pub table place(where_now: Place) -> Str {
  :queue => "In the queue"
  :town  => "In town"
  :gone  => "Gone"
}

pub table order(stamp: Stamp) -> Str {
  :admit => "Admit"
  :expel => "Expel"
  :delay => "Delay"
}

pub table impression(stamp: Stamp) -> Str {
  :admit => "Admitted"
  :expel => "Expelled"
  :delay => "Delayed"
}

expect names([]) == "" and names([:mud]) == "Mud"
expect names([:frost, :mud, :bees]) == "Frost, Mud and Bees"
expect weeks([3]) == "week 3" and weeks([3, 4]) == "weeks 3 and 4"
expect weeks([3, 4, 5]) == "weeks 3 to 5" and weeks([1, 2, 5]) == "weeks 1, 2 and 5"
