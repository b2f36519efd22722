// What a numbered year's number settles, and the bounds that every such year keeps to.
import ./grades { Ways }
import ./harvests { Harvest }
import ./travelers { Traveler }

pub type Arrival = absent | wintering | visa(first: Int, last: Int)

// There's a limit for each week, and an arrival for each traveler in the order of Traveler.all.
pub data Charter { limits: List<Size>, arrivals: List<Arrival>, ways: Ways }
  where arrivals.size == Traveler.all.size
    and is_sound_gate(limits)
    and Traveler.all.all(who => is_sound_arrival(who, arrivals[Int(who)], limits))
    and is_sound_cast(Traveler.all.filter(who => arrivals[Int(who)] != :absent))

pub fn Charter.visa_weeks(self, who: Traveler) -> (Int, Int)? {
  if @arrivals[Int(who)] is :visa(first, last) { (first, last) } else { none }
}

// A limit of 0 is a frozen gate.
fn is_sound_gate(limits: [Size]) -> Bool {
  6 <= limits.size <= 8
    and limits.all(limit => limit <= 3)
    and limits.count(limit => limit == 0) <= 1
    and limits[0] > 0
    and limits[limits.size - 1] > 0
}

// The gate is open in a visa's first week, since the queue says "From week 3".
fn is_sound_arrival(who: Traveler, arrival: Arrival, limits: [Size]) -> Bool {
  match arrival {
    :absent => true
    :wintering => who.follows_winter
    :visa(first, last) => not who.follows_winter
      and 1 <= first <= last <= limits.size
      and last - first < 4
      and limits[first - 1] > 0
  }
}

pub fn is_sound_cast(cast: [Traveler]) -> Bool {
  cast.size >= 8
    and Harvest.all.count(harvest => is_staked(harvest, cast)) >= 7
    and cast.all(who => is_needed(who, cast))
}

fn is_staked(harvest: Harvest, cast: [Traveler]) -> Bool {
  cast.has(harvest.need().meeting.first) and cast.has(harvest.need().meeting.second)
}

fn is_needed(who: Traveler, cast: [Traveler]) -> Bool {
  Harvest.all.any(harvest => is_staked(harvest, cast) and harvest.need().meeting.involves(who))
}
