import widgets/tooltips
import ./almanac/almanac { Almanac }
import ./desk/desk { Desk }
import ./game

view Page() {
  <div class="light customs">
    <header class="masthead"><h1>"Customs at Winter’s End"</h1></header>
    <main>
      if game.is_reading { <Almanac/> } else { <Desk/> }
    </main>
    <tooltips.Tooltips/>
  </div>
}
