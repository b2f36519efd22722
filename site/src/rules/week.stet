// One week at the gate: where everyone stood as it began, and the stamps that move them. Everyone
// crosses at once, so someone who leaves doesn't meet someone who comes in that same week.
import ./travelers { Place, Roll, Stamp, Traveler }
import ./years { Year }

pub type Refusal = season_over | already_gone | already_in_town | no_visa | gate_full

pub type Week {
  pub readonly year: Year,
  pub readonly number: Int,
  pub readonly before: Roll,
  pub readonly stamps: Map<Traveler, Stamp>,
}
  // No more go into town or out of it than the gate allows.
  claim crossing_count(@before, @stamps) <= @year.gate_limit(@number)
  // Nobody is admitted except from the queue, on a visa that's good this week.
  claim every who, stamp in @stamps {
    if stamp == :admit {
      @before.place(who) == :queue
        and @year.visa(who) is some(visa)
        and visa.first <= @number <= visa.last
    }
  }
  // Nothing is stamped for someone who has gone, or once the season is over.
  claim every who, _ in @stamps {
    @before.place(who) != :gone and @number <= @year.week_count()
  }
  claim has_no_overstayers(@year, @number, @before)

// Nobody is still queuing after their visa's last week.
spec fn has_no_overstayers(year: Year, number: Int, roll: Roll) -> Bool {
  every who: Traveler {
    if roll.place(who) == :queue { year.visa(who) is some(visa) and number <= visa.last }
  }
}

pub fn Week.new(year: Year, number: Int, before: Roll) -> Week {
  proved require has_no_overstayers(year, number, before)

  Week { year, number, before, stamps: Map() }
}

// Someone who is turned away from the queue never goes through the gate.
fn needs_gate(from: Place, stamp: Stamp?) -> Bool {
  (from == :queue and stamp == :admit) or (from == :town and stamp == :expel)
}

fn crossing_count(before: Roll, stamps: Map<Traveler, Stamp>) -> Size {
  Traveler.all.count(who => needs_gate(before.place(who), stamps.get(who)))
}

// Having no stamp is the same as being delayed.
table destination(from: Place, stamp: Stamp, is_visa_ending: Bool) -> Place {
  :gone  | _      | _     => :gone
  _      | :expel | _     => :gone
  :town  | _      | _     => :town
  :queue | :admit | _     => :town
  :queue | :delay | true  => :gone
  :queue | :delay | false => :queue
}

// Where a traveler spends this week, once the gate has opened.
pub fn Week.place(self, who: Traveler) -> Place {
  destination(@before.place(who), @stamps.get(who) else :delay, @is_visa_ending(who))
}

pub fn Week.after(self) -> Roll { Roll { places: Traveler.all.map(who => @place(who)) } }

// The stamps in the order that they were given, which `==` on a Map takes no notice of.
pub fn Week.in_order(self) -> List<MapEntry<Traveler, Stamp>> { @stamps.entry_list() }

pub fn Week.has_visa(self, who: Traveler) -> Bool {
  // A visa is good in its first week, in its last, and in each one between.
  claim result
    == (@year.visa(who) is some(visa) and any week in visa.first..=visa.last { week == @number })

  @year.visa(who) is some(visa) and visa.first <= @number <= visa.last
}

pub fn Week.is_visa_ending(self, who: Traveler) -> Bool {
  // For someone in the queue, it's the visa's last week, and the visa is still good in it.
  claim if @before.place(who) == :queue {
    result == (@year.visa(who) is some(visa) and visa.last == @number)
  }

  claim if @before.place(who) == :queue and result { @has_visa(who) }

  @year.visa(who) is some(visa) and visa.last <= @number
}

// Whether someone in the queue may be admitted this week, and never after it.
pub fn Week.is_last_call(self, who: Traveler) -> Bool {
  spec weeks = @year.weeks_to_admit(who)
  claim result
    == (@before.place(who) == :queue
      and weeks.has(@number)
      and every week in weeks { week <= @number })

  @before.place(who) == :queue and @year.weeks_to_admit(who).max() == @number
}

pub fn Week.limit(self) -> Size { @year.gate_limit(@number) }

pub fn Week.crosses(self, who: Traveler) -> Bool {
  claim result == (@before.is_in_town(who) != (@place(who) == :town))

  needs_gate(@before.place(who), @stamps.get(who))
}

pub fn Week.crossers(self) -> List<Traveler> {
  claim every who: Traveler {
    result.has(who) == (@before.is_in_town(who) != (@place(who) == :town))
  }

  claim result.size == crossing_count(@before, @stamps)

  proof count_same(
    Traveler.all,
    who => @crosses(who),
    who => needs_gate(@before.place(who), @stamps.get(who)),
  )
  Traveler.all.filter(who => @crosses(who))
}

// Why a stamp can't be given, or none if it can. It would replace the traveler's earlier stamp.
pub fn Week.refusal(self, who: Traveler, stamp: Stamp) -> Refusal? {
  // The desk shows the reason, so it has to be true.
  claim match result {
    some(:season_over) => @number > @year.week_count()
    some(:already_gone) => @before.place(who) == :gone
    some(:already_in_town) => stamp == :admit and @before.place(who) == :town
    some(:no_visa) => stamp == :admit and @year.visa(who) is some(visa) and @number < visa.first
    some(:gate_full) => @crossers().size == @year.gate_limit(@number) and not @crosses(who)
    none => true
  }

  if @number > @year.week_count() { return :season_over }
  others_crossing = crossing_count(@before, @stamps) - Int(@crosses(who))
  match (@before.place(who), stamp) {
    (:gone, _) => :already_gone
    (:town, :admit) => :already_in_town
    (:queue, :admit) if not @has_visa(who) => :no_visa
    (:queue, :admit) | (:town, :expel) if others_crossing >= @limit() => :gate_full
    else => none
  }
}

pub fn Week.stamp(edit self, who: Traveler, stamp: Stamp) {
  claim fails == (old @refusal(who, stamp) is not none)
  claim if fails { identical(self, old self) } else { @stamps.get(who) == stamp }
  claim every other: Traveler { other == who or @place(other) == old @place(other) }

  // A traveler's first stamp of the week goes after all the others.
  claim if succeeds and not old @stamps.has(who) {
    @in_order() == old @in_order() + [MapEntry { key: who, value: stamp }]
  }

  // While the gate has room, it refuses nobody who has a right to cross.
  claim if old crossing_count(@before, @stamps) < @year.gate_limit(@number) {
    if (stamp == :admit and @before.place(who) == :queue and @has_visa(who))
        or (stamp == :expel and @before.place(who) == :town) {
      succeeds
    }
  }

  // A stamp that's accepted does what it says.
  claim if succeeds and stamp == :admit { @place(who) == :town }
  claim if succeeds and stamp == :expel { @place(who) == :gone }

  if @refusal(who, stamp) is some(refusal) { fail refusal }

  // A stamp that replaces another goes to the end, so that they stay in the order they were given.
  @stamps.retain((other, _) => other != who)
  @stamps[who] = stamp
  proof one_stamp_changes(@before, old @stamps, @stamps, who)
}

// The same week with just these stamps, or none if one of them is refused.
pub fn Week.with_stamps(self, stamps: Map<Traveler, Stamp>) -> Week? {
  claim (result is none) == not @allows(stamps)
  claim if result is some(week) {
    week.year == @year
      and week.number == @number
      and week.before == @before
      and week.stamps == stamps
      and week.in_order() == stamps.entry_list()
  }

  var week = Week(@year, @number, @before)
  for who, stamp in stamps {
    invariant week.year == @year and week.number == @number and week.before == @before
    invariant week.in_order() == stamps.entry_list()[..stamps.size - _rest.size()]
    invariant every other: Traveler {
      week.stamps.get(other) == if _rest.has(other) { none } else { stamps.get(other) }
    }

    proof part_needs_less_room(@before, week.stamps, stamps, who)
    week.stamp(who, stamp) catch _ { return none }
  }

  proof same_stamps_need_same_room(@before, week.stamps, stamps)
  week
}

// Whether these stamps, taken together, keep every rule of this week.
pub spec fn Week.allows(self, stamps: Map<Traveler, Stamp>) -> Bool {
  crossing_count(@before, stamps) <= @limit() and every who, stamp in stamps {
    @number <= @year.week_count()
      and @before.place(who) != :gone
      and (stamp != :admit or (@before.place(who) == :queue and @has_visa(who)))
  }
}

pub fn Week.blot(edit self, who: Traveler) {
  claim not @stamps.has(who)
  claim every other: Traveler { other == who or @place(other) == old @place(other) }

  @stamps.retain((other, _) => other != who)
  proof one_stamp_changes(@before, old @stamps, @stamps, who)
}

// However the stamps fell, compare the town before the gate opened with the town after it: no more
// have come or gone than the gate allows.
pub proof fn gate_holds(week: Week) {
  claim Traveler.all.count(who => week.before.is_in_town(who) != (week.place(who) == :town))
    <= week.year.gate_limit(week.number)

  count_same(
    Traveler.all,
    who => week.before.is_in_town(who) != (week.place(who) == :town),
    who => needs_gate(week.before.place(who), week.stamps.get(who)),
  )
}

// The weeks that the desk offers for admitting someone are just those in which the stamp is taken,
// so long as nobody else is crossing.
pub proof fn offers_are_honest(week: Week, who: Traveler) {
  require week.before.place(who) == :queue and week.crossers().is_empty()
  claim week.year.weeks_to_admit(who).has(week.number) == (week.refusal(who, :admit) is none)
}

proof fn one_stamp_changes(
  roll: Roll,
  a: Map<Traveler, Stamp>,
  b: Map<Traveler, Stamp>,
  who: Traveler,
) {
  require every other: Traveler { other == who or a.get(other) == b.get(other) }
  claim crossing_count(roll, a) - Int(needs_gate(roll.place(who), a.get(who)))
    == crossing_count(roll, b) - Int(needs_gate(roll.place(who), b.get(who)))

  count_differs_at(
    Traveler.all,
    Int(who),
    other => needs_gate(roll.place(other), a.get(other)),
    other => needs_gate(roll.place(other), b.get(other)),
  )
}

proof fn part_needs_less_room(
  roll: Roll,
  part: Map<Traveler, Stamp>,
  whole: Map<Traveler, Stamp>,
  who: Traveler,
) {
  require not part.has(who)
  require every other: Traveler { not part.has(other) or part.get(other) == whole.get(other) }
  claim crossing_count(roll, part) + Int(needs_gate(roll.place(who), whole.get(who)))
    <= crossing_count(roll, whole)

  count_differs_at(
    Traveler.all,
    Int(who),
    other => other != who and needs_gate(roll.place(other), whole.get(other)),
    other => needs_gate(roll.place(other), whole.get(other)),
  )
}

proof fn same_stamps_need_same_room(roll: Roll, a: Map<Traveler, Stamp>, b: Map<Traveler, Stamp>) {
  require every who: Traveler { a.get(who) == b.get(who) }
  claim crossing_count(roll, a) == crossing_count(roll, b)

  count_same(
    Traveler.all,
    who => needs_gate(roll.place(who), a.get(who)),
    who => needs_gate(roll.place(who), b.get(who)),
  )
}

pub proof fn same_entries(a: Map<Traveler, Stamp>, b: Map<Traveler, Stamp>) {
  require a.entry_list() == b.entry_list()
  claim a == b
}

// The stamps that a week has would all be taken again.
pub proof fn allows_its_own(week: Week, again: Week, stamps: Map<Traveler, Stamp>) {
  require again.year == week.year and again.number == week.number and again.before == week.before
  require stamps == week.stamps
  claim again.allows(stamps)

  same_stamps_need_same_room(week.before, week.stamps, stamps)
}
