// Buildings and trees, for the view from the desk and for the almanac's plates.
import ./features { ink }

pub view House(x: Int, y: Int, height: Int, wall: Literal, is_snowy: Bool, is_lit: Bool) {
  live eaves = -height

  <g class="inked" transform="translate({x} {y})">
    <path d="M-26 0V{@eaves}l26 -26l26 26V0z" fill={wall}/>
    <path
      d="M-26 {@eaves}h52M0 {@eaves}v-24m0 24l-12 -12m12 12l12 -12"
      fill="none"
      stroke="#7a5440"
    />
    <path
      d="M-33 {@eaves + 2}l33 -35l33 35l-5 4l-28 -29l-28 29z"
      fill={if is_snowy { "#fff" } else { "#b5503a" }}
    />
    <path
      d="M-18 {@eaves + 9}h11v13h-11zm25 0h11v13h-11z"
      fill={if is_lit { "#ffd764" } else { "#6f8aa5" }}
      stroke-width="1.3"
    />
    <path d="M-5 0v-10a5 5 0 0 1 10 0v10z" fill="#7a5440" stroke-width="1.3"/>
  </g>
}

pub view Church(x: Int, y: Int, is_snowy: Bool) {
  <g class="inked" transform="translate({x} {y})">
    <path d="M-16 0v-92h32v92z" fill="#f6ead2"/>
    <path
      d="M-15 -92q-14 -16 4 -26q9 -5 11 -14q2 9 11 14q18 10 4 26z"
      fill={if is_snowy { "#fff" } else { "#5f9a86" }}
    />
    <path d="M0 -132v-12M-4 -140h8"/>
    <path d="M-5 -66v-11a5 5 0 0 1 10 0v11z" fill={ink}/>
    <circle cy="-50" r="7" fill="#fff" stroke-width="1.3"/>
    <path d="M0 -54v4h3" fill="none" stroke-width="1.2"/>
  </g>
}

pub table Foliage | color: Literal | dots: Literal {
  bare            | "none"         | "none"
  leafy           | "#7db45f"      | "#5c9748"
  flowering       | "#f9c4d4"      | "#fff"
  fruiting        | "#a3b352"      | "#cf3a2a"
  fruitless       | "#c99a48"      | "none"
}

pub view Tree(x: Int, y: Int, foliage: Foliage) {
  <g class="inked tree-{foliage.name}" transform="translate({x} {y})">
    if foliage != :bare {
      <path
        d="M-18 -34a15 15 0 0 1 -7 -27a16 16 0 0 1 25 -16a16 16 0 0 1 25 16a15 15 0 0 1 -7 27z"
        fill={foliage.color}
      />
    }
    <path d="M0 0v-40" stroke="#5d4034" stroke-width="6"/>
    <path
      d="M0 -40v-32M0 -30l-20 -24m10 12l-1 -22M0 -36l20 -22m-10 11l1 -20"
      fill="none"
      stroke="#5d4034"
      stroke-width="2.5"
    />
    <path
      d="M-23 -45h.1M-17 -68h.1M-5 -55h.1M7 -71h.1M22 -48h.1M11 -40h.1M19 -65h.1"
      stroke={foliage.dots}
      stroke-width="7"
    />
  </g>
}

pub view Fir(x: Int, y: Int) {
  <path d="M{x} {y}h-13l9 -13h-5l9 -20l9 20h-5l9 13z" fill="#4c7468"/>
}

pub view Sun(x: Int, y: Int) {
  <circle cx={x} cy={y} r="34" fill="#fde38a" opacity=".35"/>
  <circle cx={x} cy={y} r="22" fill="#fbd75b"/>
}

pub view Moon(x: Int, y: Int) {
  <path d="M{x} {y}a17 17 0 1 0 14 27a19 19 0 0 1 -14 -27z" fill="#fff3c4"/>
}

pub view Cloud(x: Int, y: Int, color: Literal) {
  <path
    d="M{x} {y}a10 10 0 0 1 4 -19a16 16 0 0 1 30 -4a12 12 0 0 1 20 8a8 8 0 0 1 2 15z"
    fill={color}
  />
}
