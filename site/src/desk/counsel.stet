// The head dancer leans in at the window with a hint.
import widgets/dialog
import ../art/dancers { Dancer }
import ../game
import ../rules/advice { advise, wrongly_stamped }
import ../rules/season { Season }
import ../rules/travelers { Traveler }
import ../words/phrases

pub view Counsel(on.close) {
  live hint = advise(game.season)

  <dialog.Dialog aria-label="The dancers’ advice" on.close={on.close()}>
    <div class="counsel">
      <svg viewBox="-66 -132 136 138" aria-hidden="true"><Dancer costume={:ox}/></svg>
      <div class="stack">
        <h2>"A muffled voice says:"</h2>
        match @hint {
          :send_through(crossers) => <p>
            "“{orders(game.season, crossers)} You can still save every harvest. Hoo!”"
          </p>
          :go_back(number) => {
            <p>"“You can’t save them all from here. It went wrong in week {number}. Hah.”"</p>
            <button
              class="brass"
              on.click={
                game.go_back(number)
                on.close()
              }
            >
              "Go back to week {number}"
            </button>
          }
        }
        <button autofocus on.click={on.close()}>"Shut the window"</button>
      </div>
    </div>
  </dialog.Dialog>
}

// The Delays come first, since they replace the wrong stamps and so make room at the gate.
fn orders(season: Season, crossers: [Traveler]) -> Text {
  delayed = phrases.names(wrongly_stamped(season, crossers))
  unstamped = crossers.filter(who => not season.current.crosses(who))
  if delayed.is_empty() and unstamped.is_empty() and not crossers.is_empty() {
    return "Those stamps will do. Open the gate!"
  }

  (amends, other) = if delayed.is_empty() {
    ("", "")
  } else {
    ("Delay {delayed} after all! ", " else")
  }

  leaving = phrases.names(unstamped.filter(who => season.place(who) == :town))
  coming = phrases.names(unstamped.filter(who => season.place(who) == :queue))
  amends + match (leaving.is_empty(), coming.is_empty()) {
    (true, true) => "Stamp nothing{other} this week, and leave the stamping to us!"
    (true, false) => "In with {coming}, and leave the rest be!"
    (false, true) => "Out with {leaving}, and leave the rest be!"
    (false, false) => "Out with {leaving}! In with {coming}!"
  }
}
