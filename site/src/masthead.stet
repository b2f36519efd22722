// The page's title, the choice of year, and the way to the regulations.
import icons { Icon }
import widgets/dialog
import ./art/figures { Face }
import ./game
import ./regulations { Regulations }
import ./rules/harvests { at_stake, gathered }
import ./rules/season { Season }
import ./rules/years { Year, old_four, ways_to_win }

pub view Masthead() {
  var is_choosing = false
  var shows_help = false

  <header class="masthead">
    <h1>"Customs at Winter’s End"</h1>
    <button class="small" aria-haspopup="dialog" on.click={@is_choosing = true}>
      <Icon name={icons.calendar_days}/>{label(game.year)}
    </button>
    <button class="small" disabled={is_untouched(game.season)} on.click={game.start_over()}>
      "Start over"
    </button>
    <button class="small" on.click={@shows_help = true}>"How to play"</button>
  </header>
  if @shows_help { <Regulations on.close={@shows_help = false}/> }
  if @is_choosing { <YearChooser on.close={@is_choosing = false}/> }
}

view YearChooser(on.close) {
  <dialog.Dialog aria-label="Choose a year" on.close={on.close()}>
    <div class="stack">
      <h2>"Choose a year"</h2>
      <p>"Every harvest can be saved in each of them. A year that you leave keeps its stamps."</p>
      for i, year in old_four key i {
        <button
          class="plain year"
          data-year={year.name()}
          aria-current={year == game.year}
          on.click={
            game.turn_to(year)
            on.close()
          }
        >
          <b>"{i + 1}. {year.title()}"</b>
          <i>{progress(game.career.season_of(year))}</i>
          <span class="grade">{grading(year)}</span>
          <span>{blurb(year)}</span>
          <span class="cast">
            for who in year.cast() { <Face who={who}/> }
          </span>
        </button>
      }
      <button on.click={on.close()}>"Close"</button>
    </div>
  </dialog.Dialog>
}

fn label(year: Year) -> Text {
  position = old_four.find(year) else return year.title()
  "Year {position + 1} of {old_four.size}"
}

table blurb(year: Year) -> Str {
  :gentle      => "A short queue and generous visas. Begin here."
  :early       => "The Seedlings won’t wait, and there’s a Wolf in town."
  :wet         => "Everybody has come, and Rain gets on with almost none of them."
  :frozen      => "Nobody can cross in week 3, and the Lambs are far too early."
  :numbered(_) => ""
}

fn grading(year: Year) -> Text {
  "{year.grade().title}, with {ways_to_win(year).with_noun("way", "ways")} to win"
}

fn is_untouched(season: Season) -> Bool {
  season.past.is_empty() and season.current.stamps.size == 0
}

fn progress(season: Season) -> Text {
  year = season.year()
  if is_untouched(season) { return "Not begun" }
  if season.is_over() {
    return "{gathered(year, season.rolls()).size} of {at_stake(year).size} harvests"
  }

  "In week {season.current.number}"
}
