import widgets/tooltips
import ./desk/gate_bar { GateBar }
import ./desk/harvest_list { HarvestList }
import ./desk/lookout { Lookout }
import ./desk/papers { Papers }
import ./desk/post { Post }
import ./desk/register { Register }
import ./game

view Page() {
  <div class="light customs">
    <header class="masthead"><h1>"Customs at Winter’s End"</h1></header>
    <main>
      <Lookout/>
      <GateBar/>
      <div class="desk"><Papers/><HarvestList/><Post/><Register season={game.season}/></div>
    </main>
    <tooltips.Tooltips/>
  </div>
}
