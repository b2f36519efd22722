import json
import ./harvests { at_stake }

test "every numbered year keeps within the annals' bounds" {
  expect numbered_years().size == 1000
  for year in numbered_years() {
    (cast, limits, harvests) = (year.cast(), gate_limits(year), at_stake(year))
    expect 8 <= cast.size <= 12 and harvests.size >= 7
    expect 6 <= limits.size <= 8 and limits.all(limit => limit <= 3)
    expect limits.count(limit => limit == 0) <= 1 and limits.first() != 0 and limits.last() != 0
    for who in cast {
      expect harvests.any(harvest => harvest.need().meeting.involves(who))
      expect year.first_place(who) == if who.follows_winter { Place.town } else { Place.queue }
      visa = year.visa(who) else continue
      expect 1 <= visa.first <= visa.last <= limits.size and visa.last - visa.first < 4
      expect year.weeks_to_admit(who).first() == visa.first
    }
  }
}

test "no two years are alike, even in the weeks when their visas can be used" {
  all = all_years()
  kinds = all.map(
    year => (year.cast(), gate_limits(year), year.cast().map(who => year.weeks_to_admit(who)))
  )
  expect Set.of(kinds).size == 1004
}

test "the annals are varied" {
  all = numbered_years()
  expect Set.of(all.map(year => year.cast())).size >= 30
  expect [6, 7, 8].all(weeks => all.any(year => year.week_count() == weeks))
  expect all.count(year => gate_limits(year).has(0)) >= 50
  expect Traveler.all.all(who => all.any(year => not year.has(who)))
  expect Grade.all.all(grade => all.count(year => year.grade() == grade) >= 200)
}

test "every year's name reads back, and the old four's are as they always were" {
  for year in all_years() { expect json.decode<Year>(json.encode(year)) == year }
  expect json.encode(old_four) == `["gentle","early","wet","frozen"]`
  expect json.encode(Year.numbered(1742)) == `"1742"`
}

test "only four digits within the annals name a numbered year" {
  text =
    each("", "999", "2000", "0999", "17.5", "01742", "+1742", "+999", "-999", "1e03", "１７４２")
  expect read_numbered(text) is none and json.try_decode<Year>(json.quote(text)) is none
}
