// The week, who is to cross in it, and the lever that ends it.
import icons { Icon }
import ../art/figures { Face }
import ../game
import ../rules/travelers { Traveler }
import ../unsaved { Unsaved }
import ../words/phrases
import ./counsel { Counsel }

pub view GateBar() {
  var is_asking = false

  <section class="gate-bar" aria-label="The gate" tabindex="-1">
    if game.season.is_over() {
      <h2>"The season is over"</h2>
    } else {
      <h2>"Week {game.week.number} of {game.year.week_count()}"</h2>
      <Crossings/>
    }
    <Unsaved/>
    <div class="levers">
      if not game.season.is_over() {
        <button on.click={@is_asking = true}>"Ask the dancers"</button>
      }
      <button disabled={game.season.past.is_empty()} on.click={game.go_back(game.week.number - 1)}>
        <Icon name={icons.undo_2}/>"Back a week"
      </button>
      if game.season.is_over() {
        <button class="brass" autofocus on.click={game.open_almanac()}>"Read the almanac"</button>
      } else {
        <button class="brass" aria-disabled={game.open_gate.running} on.click={game.open_gate()}>
          if game.week.crossers().is_empty() { "Let the week pass" } else { "Open the gate" }
        </button>
      }
    </div>
  </section>
  if @is_asking { <Counsel on.close={@is_asking = false}/> }
}

view Crossings() {
  live crossers = game.week.crossers()
  live limit = game.week.limit()
  live giving_up = game.season.all_in(:queue).filter(
    who => game.week.is_last_call(who) and (game.week.stamps.get(who) else :delay) == :delay
  )

  <p class="allowance" role="status">
    if @limit == 0 {
      "The gate is frozen shut"
    } else {
      "{@crossers.size} of {@limit.with_noun("crossing", "crossings")}"
    }
  </p>
  <div class="slots">
    for who in @crossers { <Crosser who={who}/> }
    for _ in @crossers.size..@limit { <span class="free-slot"></span> }
  </div>
  if not @giving_up.is_empty() {
    <p class="last-call">"Last week to admit {phrases.names(@giving_up)}!"</p>
  }
}

view Crosser(who: Traveler) {
  live is_leaving = game.week.before.is_in_town(who)
  live label = "Take back the stamp on {who.title}"

  <button
    class="plain crosser"
    class.expel={@is_leaving}
    class.admit={not @is_leaving}
    aria-label={@label}
    data-tip={@label}
    on.click={game.blot(who)}
  >
    <Face who={who}/>
    if @is_leaving { "out" } else { "in" }
    <Icon name={icons.x}/>
  </button>
}
