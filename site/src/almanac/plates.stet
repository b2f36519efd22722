// The almanac's illustrations, which are drawn from how the year turned out.
import ../art/dancers { Dancer }
import ../art/emblems { Produce }
import ../art/fields { Field }
import ../art/figures { Figure }
import ../art/scenery { Cloud, Fir, House, Moon, Sun }
import ../game
import ../rules/harvests { Harvest, at_stake, gathered }
import ../words/chronicle { Quarter }
import ../words/phrases

const plate_width = 960
const figure_width = 66

// One quarter's fields, and beside them the travelers of its chapter who stayed in town.
pub view Plate(quarter: Quarter) {
  live crops = at_stake(game.year).filter(harvest => chronicle.quarter_of(harvest) == quarter)
  live good = gathered(game.year, game.rolls)
  live residents = game.season.all_in(:town).filter(who => chronicle.chapter_of(who) == quarter)
  live room = (plate_width - 30 - @residents.size * figure_width) / max(@crops.size, 1)

  <svg
    class="plate {quarter.name}"
    viewBox="0 0 {plate_width} 230"
    role="img"
    aria-label={description(@crops, @good)}
  >
    <Valley is_winter={quarter == :winter}/>
    for i, harvest in @crops key i {
      <g transform="translate({10 + i * @room + @room / 2} 206)">
        <Field harvest={harvest} is_good={@good.has(harvest)}/>
      </g>
    }
    for i, who in @residents key i {
      <g
        class="resident"
        transform="translate({plate_width - 50 - i * figure_width} 216) scale(.88)"
      >
        <Figure who={who}/>
      </g>
    }
  </svg>
}

fn description(crops: [Harvest], good: [Harvest]) -> Text {
  if crops.is_empty() { return "The valley" }
  sights =
    crops.map(harvest => "{if good.has(harvest) { "plenty of" } else { "no" }} {harvest.name}")
  "The valley, with {phrases.listed(sights)}"
}

view Valley(is_winter: Bool) {
  <rect class="sky" width={plate_width} height="230"/>
  if is_winter {
    <Moon x={800} y={20}/>
  } else if game.season.place(:sunshine) == :town {
    <Sun x={800} y={42}/>
  }
  for x in [60, 330, 620] { <Cloud x={x} y={40 + x % 17} color="#ffffffb0"/> }
  <path class="hills" d="M0 100q130 -60 290 -10q170 -50 330 -6q170 -30 340 10v140h-960z"/>
  for x in [30, 54, 440, 466, 488, 880, 906] { <Fir x={x} y={108 + x % 7}/> }
  <g transform="translate(250 126) scale(.42)" opacity=".85">
    for i in 0..4 {
      <House
        x={i * 64}
        y={i % 2 * 8}
        height={48 + i * 7 % 16}
        wall="#f6ead2"
        is_snowy={is_winter}
        is_lit={is_winter}
      />
    }
  </g>
  <path class="meadow" d="M0 134q240 -18 480 -4t480 -4v110h-960z"/>
}

// The twelve months around a dancer, from March at the top to the next February.
pub view WheelOfTheYear() {
  live good = gathered(game.year, game.rolls)

  <svg class="wheel" viewBox="-200 -200 400 400" role="img" aria-label="The wheel of the year">
    <circle class="inked" r="197" fill="#b23a2a"/>
    for i, harvest in Harvest.all key i {
      is_at_stake = at_stake(game.year).has(harvest)
      <Spoke position={i} month={harvest.month} is_lost={is_at_stake and not @good.has(harvest)}>
        if is_at_stake {
          <Produce harvest={harvest} is_good={@good.has(harvest)}/>
        } else {
          <Rosette/>
        }
      </Spoke>
    }
    <Spoke position={11} month="February" is_lost={false}><Rosette/></Spoke>
    <circle class="inked" r="86" fill="#474c86"/>
    <g transform="translate(0 62) scale(1.1)"><Dancer costume={:goat}/></g>
  </svg>
}

view Spoke(position: Int, month: Str, is_lost: Bool, children: view()) {
  <g transform="rotate({position * 30})">
    <path class="inked spoke" class.lost={is_lost} d="M0 0L-44 -164.2A170 170 0 0 1 44 -164.2z"/>
    <text y="-178">{month.first_bytes(3)}</text>
    <g transform="translate(0 -132) rotate({position * -30}) scale(.7)">children()</g>
  </g>
}

view Rosette() {
  for petal in 0..6 {
    <path d="M0 0q-8 -12 0 -22q8 10 0 22z" fill="#d6c39b" transform="rotate({petal * 60})"/>
  }
}
