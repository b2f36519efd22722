// The view from the customs house: the town on the left, the queue on the right, and those who have
// gone on the far hill.
import ../art/dancers { Bonfire, Costume, Dancer }
import ../art/figures { Figure }
import ../art/village { Gate, Village }
import ../game
import ../rules/season { Season }
import ../rules/travelers { Place, Traveler }
import ../words/phrases

// Where someone's feet are. The picture is 1200 wide, and the gate is at 600.
data Spot { x: Int, y: Int, scale: F64 }

// Each place's people stand in a line, and `start` is the x of the one at its fixed end. They share
// its `length` equally, but are never more than `widest_gap` apart.
table Line | start: Int | length: Int | widest_gap: Int {
  town     | 492        | 505         | 104
  queue    | 712        | 520         | 92
  hill     | 1180       | 190         | 30
}

// The y of the road, of the town's second row, and of the far hill.
const road_y = 224
const back_row_y = 178
const hill_y = 88

const usual_scale = 0.84
const two_row_scale = 0.7
const hill_scale = 0.36

// More than this many in town would jostle in one row, however short their names.
const most_in_one_row = 7

// The room that a letter of a name needs in a single row, with some to spare for wide type.
const letter_room = 8

// Below this many pixels, the names would be too small to read.
const narrowest_view = 860

pub view Lookout() {
  // A phone shows part of the view, and the rest is a swipe away.
  task center_on_the_gate {
    await next_draw()
    Window.scroll("lookout", (narrowest_view - Window.size().0) / 2, 0)
  }

  <div id="lookout" class="frame"><div style.min-width="{narrowest_view}px"><Panorama/></div></div>
}

view Panorama() {
  <svg class="lookout" viewBox="0 0 1200 250" role="img" aria-label={description(game.season)}>
    <Village roll={game.week.before}/>
    <Gate is_open={game.open_gate.running and was_crossed(game.season)}/>
    <g transform="translate(962 130)"><Bonfire/></g>
    for i, costume in Costume.all key i {
      <g transform="translate({722 + i * 86} 128) scale(.82)"><Dancer costume={costume}/></g>
    }
    <text class="caption chant" x="815" y="19">{chant(game.season)}</text>
    if not game.season.all_in(:gone).is_empty() {
      <text class="caption" x="1110" y="106">"Gone"</text>
    }
    for who in game.year.cast() { <Bystander who={who}/> }
  </svg>
}

view Bystander(who: Traveler) {
  live place = game.season.place(who)
  live spot = spot_for(who, @place, game.season.all_in(@place))

  <g
    role="presentation"
    class="bystander in-{@place.name}"
    class.called={who == game.at_desk}
    style.transform="translate({@spot.x}px, {@spot.y}px) scale({@spot.scale})"
    on.click={game.call(who)}
  >
    <ellipse class="shadow" rx="38" ry="7"/>
    <Figure who={who}/>
    if @place != :gone { <text class="caption name" y="22">{who.title}</text> }
    if game.week.stamps.get(who) is some(stamp) {
      <g class="tag {stamp.name}"><Tag words={phrases.impression(stamp)}/></g>
    } else if @place == :queue
        and game.year.visa(who) is some(visa)
        and visa.first > game.week.number {
      <g class="tag"><Tag words="From week {visa.first}"/></g>
    }
  </g>
}

view Tag(words: Str) {
  <rect x="-41" y="-16" width="82" height="19" rx="3"/>
  <text y="-2">{words}</text>
}

// `crowd` is everyone who's in that place, and they stand in the order of Traveler.all.
fn spot_for(who: Traveler, place: Place, crowd: [Traveler]) -> Spot {
  position = crowd.count(other => Int(other) < Int(who))
  match place {
    :town => spot_in_town(position, crowd)
    :queue => spot_in_queue(position, crowd)
    :gone => spot_on_hill(position, crowd)
  }
}

fn Line.gap(self, crowd: [Traveler]) -> Int { min(@widest_gap, @length / max(crowd.size, 1)) }

// The first is nearest the gate, and the rest are to the right.
fn spot_in_queue(position: Int, crowd: [Traveler]) -> Spot {
  Spot { x: Line.queue.start + position * Line.queue.gap(crowd), y: road_y, scale: usual_scale }
}

// The first is at the picture's right edge, and the rest are to the left.
fn spot_on_hill(position: Int, crowd: [Traveler]) -> Spot {
  Spot { x: Line.hill.start - position * Line.hill.gap(crowd), y: hill_y, scale: hill_scale }
}

// The last is nearest the gate, and the rest are to the left. To make two rows, every other one
// takes a step back.
fn spot_in_town(position: Int, crowd: [Traveler]) -> Spot {
  x = Line.town.start - (crowd.size - 1 - position) * Line.town.gap(crowd)
  if fits_in_one_row(crowd) { return Spot { x, y: road_y, scale: usual_scale } }
  Spot { x, y: if position % 2 == 1 { back_row_y } else { road_y }, scale: two_row_scale }
}

// The town needs a second row if it has too many people, or if their names are too long.
fn fits_in_one_row(crowd: [Traveler]) -> Bool {
  crowd.size <= most_in_one_row and do_names_fit(crowd, Line.town.gap(crowd))
}

// Whether neighbors who stand this far apart have room for half of each one's name between them.
fn do_names_fit(crowd: [Traveler], gap: Int) -> Bool {
  for i in 1..crowd.size {
    if (crowd[i - 1].title.size + crowd[i].title.size) * letter_room >= 2 * gap { return false }
  }

  true
}

fn was_crossed(season: Season) -> Bool {
  season.past.last() is some(week) and not week.crossers().is_empty()
}

fn chant(season: Season) -> Text {
  match season.all_in(:town).filter(who => who.follows_winter) {
    [] => "Hoo! Hah! Winter’s gone!"
    [last] => "Hoo! Hah! Out, {last.title}, out!"
    else => "Hoo! Hah! Winter, out!"
  }
}

fn description(season: Season) -> Text {
  town = season.all_in(:town)
  "Shaggy dancers stomp outside the gate. In town: {if town.is_empty() { "nobody" } else { phrases.names(town) }}."
}
