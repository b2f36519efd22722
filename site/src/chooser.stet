// The choice of year: one of the old four, or any in the annals.
import unicode
import widgets/dialog
import ./art/figures { Face }
import ./game
import ./rules/annals { first_number, last_number }
import ./rules/grades { Grade }
import ./rules/harvests { at_stake, gathered }
import ./rules/season { Season }
import ./rules/years { Year, old_four, read_numbered, ways_to_win }

const blurbs = [
  "A short queue and generous visas. Begin here.",
  "The Seedlings won’t wait, and there’s a Wolf in town.",
  "Everybody has come, and Rain gets on with almost none of them.",
  "Nobody can cross in week 3, and the Lambs are far too early.",
]

pub view YearChooser(on.close) {
  <dialog.Dialog class="chooser" aria-label="Choose a year" on.close={on.close()}>
    <div class="stack">
      <h2>"Choose a year"</h2>
      <p>
        "There are four with names, and a thousand with numbers. Every harvest can be saved in each of them. A year that you leave keeps its stamps."
      </p>
      <div class="shelves">
        <OldFour on.close={on.close()}/>
        <Annals on.close={on.close()}/>
      </div>
      <button on.click={on.close()}>"Close"</button>
    </div>
  </dialog.Dialog>
}

view OldFour(on.close) {
  <div class="stack">
    for i, year in old_four key i {
      <Choice year={year} title="{i + 1}. {year.title()}" on.close={on.close()}>
        <span>{blurbs[i]}</span>
        <span class="cast">
          for who in year.cast() { <Face who={who}/> }
        </span>
      </Choice>
    }
  </div>
}

view Annals(on.close) {
  live begun = game.career.begun_numbered()

  <div class="stack annals">
    <div class="stack finder">
      <h3>"The parish annals"</h3>
      <NumberForm on.close={on.close()}/>
      <p>"Or draw one that you haven’t begun:"</p>
      <div class="draws">
        for grade in Grade.all {
          <button on.click={if game.draw(grade) { on.close() }}>
            "A {grade.name} year"
          </button>
        }
      </div>
    </div>
    if not @begun.is_empty() {
      <div class="stack begun" role="group" aria-label="Numbered years that you’ve begun">
        for year in @begun key year.name() {
          <Choice year={year} title={year.title()} on.close={on.close()}/>
        }
      </div>
    }
  </div>
}

view Choice(year: Year, title: Str, children: view(), on.close) {
  <button
    class="plain year"
    data-year={year.name()}
    aria-current={year == game.year}
    on.click={
      game.turn_to(year)
      on.close()
    }
  >
    <b>{title}</b>
    <i>{progress(game.career.season_of(year))}</i>
    <span class="grade">
      "{year.grade().title}, with {ways_to_win(year).with_noun("way", "ways")} to win"
    </span>
    children()
  </button>
}

view NumberForm(on.close) {
  var typed = ""
  var is_refused = false

  fn open() {
    year = read_numbered(unicode.trim(@typed)) else {
      @is_refused = true
      return
    }

    game.turn_to(year)
    on.close()
  }

  if @is_refused {
    <p class="refusal" role="alert">"Type a whole number from {first_number} to {last_number}."</p>
  }
  <form class="lookup" on.submit={open()}>
    <input
      aria-label="Year’s number"
      aria-invalid={@is_refused}
      placeholder="{first_number} to {last_number}"
      inputmode="numeric"
      autocomplete="off"
      value={edit @typed}
      on.input={@is_refused = false}
    />
    <button>"Open that year"</button>
  </form>
}

fn progress(season: Season) -> Text {
  year = season.year()
  if not season.is_begun() { return "Not begun" }
  if season.is_over() {
    return "{gathered(year, season.rolls()).size} of {at_stake(year).size} harvests"
  }

  "In week {season.current.number}"
}
