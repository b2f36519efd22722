// What a numbered year's number settles, and the bounds that every such year keeps to.
import ./grades { Ways }
import ./harvests { Harvest }
import ./travelers { Traveler }

pub type Arrival = absent | wintering | visa(first: Int, last: Int)

// There's a limit for each week, and an arrival for each traveler in the order of Traveler.all.
pub type Charter {
  pub readonly limits: List<Size>,
  arrivals: List<Arrival>,
  pub readonly ways: Ways,
}
  claim @arrivals.size == Traveler.all.size
  claim is_sound_gate(@limits)
  claim every who: Traveler { is_sound_arrival(who, @arrivals[Int(who)], @limits) }
  claim is_sound_cast(@arrivals)

// Gives none for a charter that's out of bounds.
pub fn Charter.of(take limits: List<Size>, take arrivals: List<Arrival>, ways: Ways) -> Charter? {
  is_sound = arrivals.size == Traveler.all.size
    and is_sound_gate(limits)
    and Traveler.all.all(who => is_sound_arrival(who, arrivals[Int(who)], limits))
    and is_sound_cast(arrivals)
  if is_sound { Charter { limits, arrivals, ways } } else { none }
}

pub fn Charter.is_wintering(self, who: Traveler) -> Bool {
  claim if result { who.follows_winter }

  @arrivals[Int(who)] == :wintering
}

pub fn Charter.visa_weeks(self, who: Traveler) -> (Int, Int)? {
  claim if result is some((first, last)) {
    not who.follows_winter and 1 <= first <= last <= @limits.size and @limits[first - 1] > 0
  }

  if @arrivals[Int(who)] is :visa(first, last) { (first, last) } else { none }
}

// A limit of 0 is a frozen gate.
fn is_sound_gate(limits: [Size]) -> Bool {
  6 <= limits.size <= 8
    and limits.all(limit => limit <= 3)
    and limits.count(limit => limit == 0) <= 1
    and limits[0] > 0
    and limits[limits.size - 1] > 0
}

// The gate is open in a visa's first week, since the queue says "From week 3".
fn is_sound_arrival(who: Traveler, arrival: Arrival, limits: [Size]) -> Bool {
  match arrival {
    :absent => true
    :wintering => who.follows_winter
    :visa(first, last) => not who.follows_winter
      and 1 <= first <= last <= limits.size
      and last - first < 4
      and limits[first - 1] > 0
  }
}

pub fn is_sound_cast(arrivals: [Arrival]) -> Bool {
  arrivals.count(arrival => arrival != :absent) >= 8
    and Harvest.all.count(harvest => is_staked(harvest, arrivals)) >= 7
    and Traveler.all.all(who => arrivals[Int(who)] == :absent or is_needed(who, arrivals))
}

fn is_staked(harvest: Harvest, arrivals: [Arrival]) -> Bool {
  meeting = harvest.need().meeting
  arrivals[Int(meeting.first)] != :absent and arrivals[Int(meeting.second)] != :absent
}

fn is_needed(who: Traveler, arrivals: [Arrival]) -> Bool {
  Harvest.all.any(harvest => is_staked(harvest, arrivals) and harvest.need().meeting.involves(who))
}
