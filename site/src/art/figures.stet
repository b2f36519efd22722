// Any traveler, drawn whole or as a small round face.
import ../rules/travelers { Traveler }
import ./spring_folk
import ./winter_folk

pub view Figure(who: Traveler) {
  <g class="inked">
    match who {
      :frost => <winter_folk.Frost/>
      :snow => <winter_folk.Snow/>
      :evenings => <winter_folk.LongEvenings/>
      :wolf => <winter_folk.Wolf/>
      :wind => <winter_folk.NorthWind/>
      :sunshine => <spring_folk.Sunshine/>
      :mud => <spring_folk.Mud/>
      :seedlings => <spring_folk.Seedlings/>
      :rain => <spring_folk.Rain/>
      :lambs => <spring_folk.Lambs/>
      :blossom => <spring_folk.Blossom/>
      :bees => <spring_folk.Bees/>
    }
  </g>
}

pub view Face(who: Traveler) {
  <svg class="face" class.wintry={who.follows_winter} viewBox="-31 -104 62 62" aria-hidden="true">
    <Figure who={who}/>
  </svg>
}
