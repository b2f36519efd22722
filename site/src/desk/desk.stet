// Everything that the clerk sees during the season.
import ../game
import ./gate_bar { GateBar }
import ./harvest_list { HarvestList }
import ./lookout { Lookout }
import ./papers { Papers }
import ./post { Post }
import ./register { Register }

pub view Desk() {
  <Lookout/>
  <GateBar/>
  <div class="desk">
    <Papers/>
    <HarvestList/>
    <Post/>
    <Register season={game.season}/>
  </div>
}
