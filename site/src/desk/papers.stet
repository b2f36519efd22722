// The travelers' papers, and the stamps that go on them.
import widgets/tabs
import ../art/figures { Face, Figure }
import ../game
import ../rules/travelers { Stamp, Traveler }
import ../rules/week { Week }
import ../words/phrases
import ../words/pleas

pub view Papers() {
  <section class="papers" aria-label="Papers">
    <tabs.Tabs
      id="papers"
      class="roster"
      aria-label="Travelers"
      items={game.year.cast()}
      selected={game.at_desk}
      on.select={game.call(value)}
    >
      view label(who) { <IndexTab who={who}/> }
    </tabs.Tabs>
    <tabs.Panel id="papers"><Passport key={game.at_desk} who={game.at_desk}/></tabs.Panel>
    <div class="stamps">
      for stamp in Stamp.all { <RubberStamp stamp={stamp}/> }
      <button class="next" on.click={game.call_next()}>"Next, please"</button>
    </div>
  </section>
}

view IndexTab(who: Traveler) {
  live place = game.season.place(who)

  <span class="index-tab" class.gone={@place == :gone} data-tip={who.title}>
    <Face who={who}/>
    <span class="sr-only">"{who.title}: "</span>
    <small>{@place.name}</small>
    if game.week.stamps.get(who) is some(stamp) { <i class="dot {stamp.name}"></i> }
  </span>
}

view Passport(who: Traveler) {
  <article class="passport" class.wintry={who.follows_winter}>
    <div class="portrait">
      <svg viewBox="-46 -122 92 130" role="img" aria-label="Portrait of {who.title}">
        <Figure who={who}/>
      </svg>
      if game.week.stamps.get(who) is some(stamp) {
        <strong key={stamp} class="impression {stamp.name}">{phrases.impression(stamp)}</strong>
      }
    </div>
    <div>
      <h2>{who.title}</h2>
      <p class="particulars">
        "{phrases.place(game.season.place(who))} · {visa_line(game.week, who)}"
      </p>
      <blockquote class="plea" aria-live="polite">"“{pleas.speech(game.season, who)}”"</blockquote>
    </div>
    <ul class="references" aria-label="References">
      for reference in pleas.references(who) {
        <li>"“{reference.words}” "<cite>{reference.referee}</cite></li>
      }
    </ul>
  </article>
}

view RubberStamp(stamp: Stamp) {
  <button
    class="plain stamp {stamp.name}"
    aria-label={phrases.order(stamp)}
    aria-describedby="effect-{stamp.name}"
    disabled={game.week.refusal(game.at_desk, stamp) is not none}
    on.click={game.stamp(stamp)}
  >
    <svg class="inked" viewBox="0 0 80 30" aria-hidden="true">
      <path d="M33 24q3 -7 -2 -11q-5 -11 9 -11t9 11q-5 4 -2 11z" fill="#d9a566"/>
      <rect x="4" y="23" width="72" height="9" rx="3" fill="#b9814a"/>
    </svg>
    <b>{phrases.order(stamp)}</b>
    <small id="effect-{stamp.name}">{effect(game.week, game.at_desk, stamp)}</small>
  </button>
}

fn visa_line(week: Week, who: Traveler) -> Text {
  visa = week.year.visa(who) else return "Follower of Winter"
  if visa.first == visa.last {
    "Visa for week {visa.first} only"
  } else {
    "Visa for weeks {visa.first} to {visa.last}"
  }
}

// What a stamp would do to this traveler, or why it can't be used.
fn effect(week: Week, who: Traveler, stamp: Stamp) -> Str {
  is_in_town = week.before.is_in_town(who)
  match (week.refusal(who, stamp), stamp) {
    (some(:season_over), _) => "Season’s over"
    (some(:already_gone), _) => "Already gone"
    (some(:already_in_town), _) => "Already in town"
    (some(:no_visa), _) => "Visa not good yet"
    (some(:gate_full), _) => "No room at the gate"
    (none, :admit) => "Comes into town"
    (none, :expel) => if is_in_town { "Leaves for good" } else { "Sent off for good" }
    (none, :delay) if is_in_town => "Stays this week"
    (none, :delay) => if week.is_visa_ending(who) { "Gives up and goes" } else { "Waits this week" }
  }
}
