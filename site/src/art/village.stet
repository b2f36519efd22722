// The village and its gate. The weather is made by whoever is in town.
import ../rules/travelers { Roll }
import ./features { Bee }
import ./scenery { Church, Cloud, Fir, Foliage, House, Moon, Sun, Tree }

pub view Village(roll: Roll) {
  live is_snowy = roll.is_in_town(:snow)
  live is_lit = roll.is_in_town(:evenings)
  live foliage = if roll.is_in_town(:blossom) { Foliage.flowering } else { Foliage.bare }

  <g
    class="village"
    class.snowy={@is_snowy}
    class.dusk={@is_lit}
    class.sunny={roll.is_in_town(:sunshine)}
  >
    <Sky roll={roll}/>
    <path
      class="mountains"
      d="M0 110l90 -52l70 40l100 -62l120 70l90 -44l150 50l130 -66l90 50l80 -40l110 50l170 -20v100h-1200z"
    />
    <path class="far-hill" d="M860 150q90 -66 160 -66h180v80z"/>
    <path class="ground" d="M0 150h640q60 -24 130 -26h170q110 6 260 26v100h-1200z"/>
    for x in [1040, 1066, 1150, 1178] { <Fir x={x} y={x / 8 + 6}/> }
    <path class="road" d="M0 204q300 -10 600 0t600 -4v50h-1200z"/>
    <Church x={250} y={160} is_snowy={@is_snowy}/>
    <House x={42} y={164} height={56} wall="#f3d9a4" is_snowy={@is_snowy} is_lit={@is_lit}/>
    <House x={182} y={162} height={66} wall="#eec0ad" is_snowy={@is_snowy} is_lit={@is_lit}/>
    <House x={308} y={164} height={54} wall="#d3dfc0" is_snowy={@is_snowy} is_lit={@is_lit}/>
    <House x={442} y={162} height={68} wall="#f6ead2" is_snowy={@is_snowy} is_lit={@is_lit}/>
    for x in [112, 375, 508] { <Tree x={x} y={162} foliage={@foliage}/> }
    <Underfoot roll={roll}/>
    <Weather roll={roll}/>
  </g>
}

view Sky(roll: Roll) {
  <rect class="sky" width="1200" height="250"/>
  if roll.is_in_town(:evenings) {
    <Moon x={130} y={14}/>
    for i in 0..24 {
      <circle cx={i * 211 % 1200} cy={6 + i * 37 % 50} r="1.4" fill="#fff3c4"/>
    }
  }
  if roll.is_in_town(:sunshine) { <Sun x={375} y={40}/> }
  if roll.is_in_town(:sunshine) and roll.is_in_town(:rain) {
    for band in 0..5 {
      <circle
        class="rainbow"
        cx="250"
        cy="230"
        r={220 - band * 6}
        fill="none"
        stroke="hsl({band * 58} 80% 72%)"
        stroke-width="6"
      />
    }
  }
  if roll.is_in_town(:rain) {
    for x in [20, 160, 290, 450] { <Cloud x={x} y={36 + x % 13} color="#8496b3"/> }
  }
}

view Underfoot(roll: Roll) {
  for i in 0..7 {
    x = 20 + i * 76
    if roll.is_in_town(:mud) {
      <ellipse class="puddle" cx={x} cy={212 + i % 3 * 7} rx="26" ry="4" fill="#8a6244"/>
    }
    if roll.is_in_town(:seedlings) {
      <path
        d="M{x} {180 + i % 2 * 10}q-12 -2 -10 -11q9 1 10 11q1 -10 10 -11q2 9 -10 11z"
        fill="#4c9440"
      />
    }
    if roll.is_in_town(:frost) {
      <path
        d="M{x + 30} {168 + i % 3 * 7}v14m-6 -11l12 8m0 -8l-12 8"
        stroke="#7fb8dc"
        stroke-width="1.6"
      />
    }
  }
}

view Weather(roll: Roll) {
  for i in 0..18 {
    x = i * 30
    <g style.animation-delay="{-(i * 1370)}ms">
      if roll.is_in_town(:snow) { <circle class="flake" cx={x} r={2 + i % 2} fill="#fff"/> }
      if roll.is_in_town(:rain) {
        <path class="drop" d="M{x} 30l-2 10" stroke="#4d8fd1" stroke-width="2"/>
      }
      if roll.is_in_town(:wind) and i % 6 == 0 {
        <path
          class="gust"
          d="M{x / 2} {40 + i * 5}h60a8 8 0 1 0 -8 -8"
          fill="none"
          stroke="#fff"
          stroke-width="2"
        />
      }
      if roll.is_in_town(:bees) and i % 4 == 0 {
        <g class="bee inked"><Bee x={x + 12} y={80 + i % 3 * 12}/></g>
      }
    </g>
  }
}

pub view Gate(is_open: Bool) {
  <g class="inked" transform="translate(600 226)">
    <path d="M-62 0v-160h124v160z" fill="#cdbfa8"/>
    <path
      d="M-62 -30h16v-14h-16M62 -56h-14v-14h14M-62 -98h14v-13h-14M62 -16h-15M44 -104h18"
      fill="none"
      stroke="#9c8c74"
    />
    <path d="M-72 -160l30 -42h84l30 42z" fill="#b5503a"/>
    <path d="M-58 -174h116M-48 -188h96" stroke="#8a3626" stroke-dasharray="9 5"/>
    <path d="M0 -202v-20l22 6l-22 6" fill="#f2c55c"/>
    <rect x="-47" y="-149" width="94" height="24" rx="3" fill="#fbf3df"/>
    <text y="-132" class="sign">"CUSTOMS"</text>
    <path d="M-40 0v-72a40 40 0 0 1 80 0v72z" fill="#ffe9a8"/>
    for side in [-1, 1] {
      <g transform="scale({side} 1) translate(-40 0)">
        <g class="door" class.open={is_open}>
          <path d="M0 0v-72a40 40 0 0 1 40 -40v112z" fill="#8a5a3c"/>
          <path d="M13 0v-101M27 0v-109" stroke="#6a422b"/>
          <path d="M0 -22h22M0 -70h22M33 -46h.1" stroke-width="4"/>
        </g>
      </g>
    }
  </g>
}
