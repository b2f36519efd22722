// Charts of who was in town in which week.
import ../art/figures { Face }
import ../rules/harvests { as_told }
import ../rules/meetings { Meeting }
import ../rules/season { Season }
import ../rules/travelers { Traveler }
import ../words/phrases

// While the season lasts, this also shows the visas and the gate's limits in the weeks to come.
pub view Register(season: Season) {
  <section class="register" aria-label="The register">
    <header>
      <h2>"The register"</h2>
      <p class="legend">
        <i class="cell present"></i>"in town"
        if not season.is_over() { <i class="cell visa"></i>"may be admitted" }
      </p>
    </header>
    <WeekNumbers season={season}/>
    for who in season.year().cast() { <Stay season={season} who={who} marked={[]}/> }
    <div class="line limits">
      <span>"The gate allows"</span>
      for number in 1..=season.year().week_count() { <b>"{season.year().gate_limit(number)}"</b> }
    </div>
  </section>
}

// The stays of those in one meeting, with the weeks that count picked out.
pub view Overlap(season: Season, meeting: Meeting) {
  live weeks = meeting.weeks(season.rolls())

  <div class="overlap">
    <WeekNumbers season={season}/>
    <Stay season={season} who={meeting.first} marked={@weeks}/>
    <Stay season={season} who={meeting.second} marked={@weeks}/>
    if as_told(meeting, season.year()).chaperone is some(who) {
      <Stay season={season} who={who} marked={[]}/>
    }
  </div>
}

view WeekNumbers(season: Season) {
  <div class="line">
    <span>"Week"</span>
    for number in 1..=season.year().week_count() {
      <b class.now={number == season.current.number}>"{number}"</b>
    }
  </div>
}

view Stay(season: Season, who: Traveler, marked: [Int]) {
  live in_town = season.weeks_in_town(who)

  <div
    class="line stay-{who.name}"
    class.wintry={who.follows_winter}
    role="img"
    aria-label="{who.title}: in town in {phrases.weeks(@in_town)}"
  >
    <span><Face who={who}/>{who.title}</span>
    for number in 1..=season.year().week_count() {
      <i
        class="cell"
        class.present={@in_town.has(number)}
        class.marked={marked.has(number)}
        class.visa={may_enter(season, who, number)}
        data-week={number}
      ></i>
    }
  </div>
}

fn may_enter(season: Season, who: Traveler, number: Int) -> Bool {
  season.place(who) == :queue
    and number >= season.current.number
    and season.year().weeks_to_admit(who).has(number)
}
