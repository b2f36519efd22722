// How the years in annals.txt were drawn, each by `draft_line`. That file is now the
// record, and is never drawn again, since a number has to go on meaning the same year.
import random { Rng }
import ./charters { Arrival, is_sound_cast }
import ./grades { Grade, Ways, grade_for }
import ./harvests { Harvest }
import ./meetings { Meeting }
import ./travelers { Traveler }

data Draft { limits: List<Size>, arrivals: List<Arrival> }

// A plan that's being made, a traveler at a time. Each stay has a bit for each week in town.
data Plan { stays: List<Int>, came: List<Int>, crossings: List<Int> }

// Whom the search settles next, and the meetings whose fewest and most weeks can then be checked.
data Step { who: Traveler, checks: List<(Meeting, Int, Int)> }

fn steps_for(draft: Draft) -> List<Step> {
  var steps = List<Step>()
  for harvest in Harvest.all {
    (need, danger) = (harvest.need(), harvest.danger())
    if not draft.has_both(need.meeting) { continue }
    for (meeting, fewest, most) in [
      (need.meeting, Int(need.at_least), 8),
      (danger.meeting, 0, Int(danger.at_most)),
    ] {
      if not draft.has_both(meeting) { continue }
      party = [meeting.first, meeting.second, meeting.chaperone else meeting.first]
      for who in party {
        is_new = draft.arrivals[Int(who)] != :absent and not steps.any(step => step.who == who)
        if is_new { steps.push(Step { who, checks: [] }) }
      }

      last = steps.find_last_where(step => party.has(step.who)) else panic("they were just added")
      steps[last].checks.push((meeting, fewest, most))
    }
  }

  steps
}

fn Draft.has_both(self, meeting: Meeting) -> Bool {
  @arrivals[Int(meeting.first)] != :absent and @arrivals[Int(meeting.second)] != :absent
}

fn Plan.keeps(self, meeting: Meeting, fewest: Int, most: Int) -> Bool {
  watched = if meeting.chaperone is some(who) { @stays[Int(who)] } else { 0 }
  together = @stays[Int(meeting.first)] & @stays[Int(meeting.second)] & ~watched
  fewest <= together.count_ones() <= most
}

// Counts the ways to finish the plan, and stops at `enough` with the last of them still in it. To
// come in week 0, or leave in the week after the last, isn't a crossing.
fn Draft.search(self, steps: [Step], edit plan: Plan, enough: Int, edit rng: Rng) -> Int {
  step = steps.first() else return 1
  (who, weeks) = (Int(step.who), @limits.size)
  (first, last) = if @arrivals[who] is :visa(from, to) { (from, to) } else { (0, 0) }
  var found = 0
  start = rng.below(last - first + 1)
  for turn in 0..=last - first {
    came = first + (start + turn) % (last - first + 1)
    if not @has_room(plan, came) { continue }
    for left in reverse came + 1..=weeks + 1 {
      plan.stays[who] = ((1 << left) - (1 << came)) >> 1
      if not @has_room(plan, left) { continue }
      if not step.checks.all(check => plan.keeps(check.0, check.1, check.2)) { continue }
      plan.came[who] = came
      for week in [came, left] { plan.crossings[week] += 1 }
      found += @search(steps[1..], edit plan, enough - found, edit rng)
      if found == enough { return found }
      for week in [came, left] { plan.crossings[week] -= 1 }
    }
  }

  found
}

fn Draft.has_room(self, plan: Plan, week: Int) -> Bool {
  week == 0 or week > @limits.size or plan.crossings[week] < @limits[week - 1]
}

fn Draft.ways_up_to(self, enough: Int, edit rng: Rng) -> (Int, Plan) {
  blank = List.filled(Traveler.all.size, 0)
  var plan = Plan { stays: blank, came: blank, crossings: List.filled(@limits.size + 2, 0) }
  found = @search(steps_for(self), edit plan, enough, edit rng)
  (found, plan)
}

// Visas that are drawn blindly can seldom be won with. So this finds a way to win when everyone may
// come in any week, and draws each visa around it.
fn draw(cast: [Traveler], weeks: Size, is_frozen: Bool, edit rng: Rng) -> Draft? {
  var limits = List<Size>()
  for _ in 0..weeks { limits.push([1, 2, 2, 2, 3, 3][rng.below(6)]) }
  if is_frozen { limits[rng.between(1, weeks - 2)] = 0 }
  var arrivals = Traveler.all.map(who => match (cast.has(who), who.follows_winter) {
    (false, _) => Arrival.absent
    (true, true) => Arrival.wintering
    (true, false) => Arrival.visa(1, weeks)
  })

  (found, plan) = Draft { limits, arrivals }.ways_up_to(1, edit rng)
  if found == 0 { return none }
  for who in cast.filter(who => not who.follows_winter) {
    length = [1, 2, 2, 3, 3, 3, 4, 4][rng.below(8)]
    first = (plan.came[Int(who)] - rng.below(length)).clamp(1, weeks - length + 1)
    arrivals[Int(who)] = :visa(first + Int(limits[first - 1] == 0), first + length - 1)
  }

  Draft { limits, arrivals }
}

fn Draft.written(self) -> Text {
  arrivals = @arrivals.map(arrival => match arrival {
    :absent => "--"
    :wintering => "in"
    :visa(first, last) => "{first}{last}"
  })

  "{@limits.map(limit => "{limit}").join("").pad_end(8)} {arrivals.join(" ")}"
}

fn sound_casts() -> List<List<Traveler>> {
  List
    .filled_by(
      1 << Traveler.all.size,
      bits => Traveler.all.filter(who => (bits >> Int(who)) % 2 == 1),
    )
    .filter(cast => is_sound_cast(Traveler.all.map(who => if cast.has(who) {
      Arrival.wintering
    } else {
      Arrival.absent
    })))
}

// Each year aims at a drawn grade. It tries a drawn cast and season for a while, and then another.
pub fn draft_line(number: Int) -> Text {
  var rng = random.stream(1000, number)
  (grade, casts) = (Grade.all[rng.below(3)], sound_casts())
  loop {
    size = rng.between(8, 12)
    cast = rng.choice(casts.filter(cast => cast.size == size)) else continue
    (weeks, is_frozen) = (rng.between(6, 8), rng.below(4) == 0)
    for _ in 0..20 {
      draft = draw(cast, weeks, is_frozen, edit rng) else continue
      ways = Ways.of(draft.ways_up_to(501, edit rng).0) else continue
      if grade_for(ways) == grade { return "{number} {draft.written()} {ways}" }
    }
  }
}
