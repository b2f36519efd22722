// The page's title, the choice of year, and the way to the regulations.
import icons { Icon }
import ./chooser { YearChooser }
import ./game
import ./link { CopyLinks }
import ./regulations { Regulations }
import ./rules/years { Year, old_four }
import ./save

pub view Masthead() {
  var is_choosing = false
  var shows_help = false

  <header class="masthead">
    <h1 class.giving-way={save.is_unsaved and not game.is_reading}>"Customs at Winter’s End"</h1>
    <button class="small" aria-haspopup="dialog" on.click={@is_choosing = true}>
      <Icon name={icons.calendar_days}/>{label(game.year)}
    </button>
    if game.year is :numbered(_) and not game.is_reading {
      <span class="grade">"A {game.year.grade().name} year"</span>
      <CopyLinks season={game.season} is_small={true}/>
    }
    <button class="small" disabled={not game.season.is_begun()} on.click={game.start_over()}>
      "Start over"
    </button>
    <button class="small" on.click={@shows_help = true}>"How to play"</button>
  </header>
  if @shows_help { <Regulations on.close={@shows_help = false}/> }
  if @is_choosing { <YearChooser on.close={@is_choosing = false}/> }
}

fn label(year: Year) -> Text {
  position = old_four.find(year) else return year.title()
  "Year {position + 1} of {old_four.size}"
}
