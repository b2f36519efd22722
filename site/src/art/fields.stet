// The corner of the valley where each harvest grows, thriving or not. Each is about 220 units wide,
// and stands on the origin.
import ../rules/harvests { Harvest }
import ./emblems { Produce }
import ./features { Bee, ink }
import ./scenery { Church, Foliage, House, Tree }

pub view Field(harvest: Harvest, is_good: Bool) {
  <g class="inked field-{harvest.name}" class.barren={not is_good}>
    match harvest {
      :syrup => <Maples is_good={is_good}/>
      :trout => <Brook is_good={is_good}/>
      :wool => <Flock is_good={is_good}/>
      :honey => <Hives is_good={is_good}/>
      :apples => <Orchard is_good={is_good}/>
      :flour => <Mill is_good={is_good}/>
      :weddings => <Chapel is_good={is_good}/>
      :hay | :barley | :potatoes | :cabbages => <Rows harvest={harvest} is_good={is_good}/>
    }
  </g>
}

view Rows(harvest: Harvest, is_good: Bool) {
  <path d="M-112 10l22 -52h180l22 52z" fill={if is_good { "#b98f56" } else { "#b3a58c" }}/>
  for i in 0..7 {
    is_behind = i < 3
    (x, y) = if is_behind { (i * 52 - 52, -46) } else { (i * 52 - 234, -17) }
    <g transform="translate({x} {y}) scale(.62)"><Produce harvest={harvest} is_good={is_good}/></g>
  }
}

view Maples(is_good: Bool) {
  for x in [-70, 0, 70] {
    <g transform="translate({x} {-x.abs() / 5}) scale(1.25)">
      <Tree x={0} y={0} foliage={if is_good { Foliage.leafy } else { Foliage.bare }}/>
      <g transform={if is_good { "translate(9 -12)" } else { "translate(12 -4) rotate(100)" }}>
        <path d="M-7 -12h14l-2 14h-10z" fill="#c3ccd6"/>
        <ellipse cy="-12" rx="7" ry="2.5" fill={if is_good { "#e08a1e" } else { "#6d6875" }}/>
      </g>
    </g>
  }
}

view Brook(is_good: Bool) {
  <path
    d="M-105 -8q0 -30 70 -32q90 -8 130 14q30 34 -70 38q-130 4 -130 -20z"
    fill={if is_good { "#7fc0e0" } else { "#a08a6a" }}
  />
  if is_good {
    <path d="M-80 -10q8 5 16 0t16 0M30 -4q8 5 16 0t16 0" fill="none" stroke="#fff"/>
  }
  for x in [-34, 40] {
    <g transform="translate({x} {if is_good { -48 - x / 4 } else { -14 }}) scale(.7)">
      <Produce harvest={:trout} is_good={is_good}/>
    </g>
  }
}

view Flock(is_good: Bool) {
  for x in [-72, 72, 0] {
    <g transform="translate({x} {4 - x.abs() / 4})">
      <path d="M-10 0v-16M10 0v-16" stroke-width="3"/>
      if is_good {
        <path
          d="M-18 -14a10 10 0 0 1 -5 -19a11 11 0 0 1 18 -9a11 11 0 0 1 20 3a12 12 0 0 1 6 23a11 9 0 0 1 -20 3a11 9 0 0 1 -19 -1z"
          fill="#fff"
        />
      } else {
        <ellipse cy="-22" rx="19" ry="9" fill="#f0c2b8"/>
      }
      <ellipse cx="-25" cy="-30" rx="9" ry="7" fill="#484252"/>
      <path d="M-27 -32h.1" stroke="#fff" stroke-width="3"/>
    </g>
  }
}

view Hives(is_good: Bool) {
  <path d="M-92 -14h184M-76 -14v18M76 -14v18" stroke="#7a5440" stroke-width="6"/>
  for x in [-60, 0, 60] {
    <g transform="translate({x} -17)">
      <path
        d="M-23 0q-2 -42 23 -42t23 42zM-22 -11h44M-20 -22h40M-15 -32h30"
        fill={if is_good { "#e6b85c" } else { "#b3a58c" }}
      />
      <path d="M-5 0a5 7 0 0 1 10 0z" fill={ink}/>
      if is_good {
        <Bee x={-12} y={-58}/>
        <Bee x={20} y={-72 + x / 8}/>
      }
    </g>
  }
}

view Orchard(is_good: Bool) {
  for x in [-70, 70, 0] {
    <g transform="translate({x} {4 - x.abs() / 4}) scale(1.25)">
      <Tree x={0} y={0} foliage={if is_good { Foliage.fruiting } else { Foliage.fruitless }}/>
    </g>
  }
}

view Mill(is_good: Bool) {
  <g transform="scale(1.4)">
    <House x={0} y={0} height={54} wall="#f3d9a4" is_snowy={true} is_lit={is_good}/>
  </g>
  <g transform={if is_good { "translate(-52 -28)" } else { "translate(-76 0) scale(1 .3)" }}>
    <circle r="30" fill="#a9733f"/>
    <circle r="21" fill="#dbe0ec"/>
    for spoke in 0..4 {
      <path d="M-34 0h68" transform="rotate({spoke * 45})" stroke-width="3"/>
    }
  </g>
  <g transform="translate(72 -18) scale(.7)"><Produce harvest={:flour} is_good={is_good}/></g>
}

view Chapel(is_good: Bool) {
  if is_good {
    for side in [-1, 1] {
      <g transform="scale({side} 1)">
        <path d="M16 -88l84 42v46" fill="none"/>
        for flag in 0..5 {
          <path
            d="M{22 + flag * 15} {-85 + flag * 15 / 2}l12 6l-10 10z"
            fill="hsl({flag * 70} 70% 65%)"
            stroke-width="1"
          />
        }
      </g>
    }
  }
  <Church x={0} y={0} is_snowy={true}/>
  <path d="M-8 0v-18a8 8 0 0 1 16 0v18z" fill={if is_good { "#ffd764" } else { "#5d4034" }}/>
  <g transform="translate(52 -24) scale(.6)"><Produce harvest={:weddings} is_good={is_good}/></g>
}
