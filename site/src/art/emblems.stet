// A picture of each harvest, as it looks when it's good and when it has failed. Each fits a square
// of 80 units around the origin.
import ../rules/harvests { Harvest }
import ./features { Bee }

pub view Emblem(harvest: Harvest, is_good: Bool) {
  <svg class="emblem" viewBox="-42 -42 84 84" aria-hidden="true">
    <Produce harvest={harvest} is_good={is_good}/>
  </svg>
}

pub view Produce(harvest: Harvest, is_good: Bool) {
  <g class="inked" class.withered={not is_good}>
    match harvest {
      :syrup => <Pancakes is_good={is_good}/>
      :trout => <Trout is_good={is_good}/>
      :wool => <Knitting is_good={is_good}/>
      :hay => <Haystack is_good={is_good}/>
      :honey => <HoneyJar is_good={is_good}/>
      :barley => <Sheaf is_good={is_good}/>
      :apples => <Apple is_good={is_good}/>
      :potatoes => <Potatoes is_good={is_good}/>
      :cabbages => <Cabbage is_good={is_good}/>
      :flour => <Loaf is_good={is_good}/>
      :weddings => <Heart is_good={is_good}/>
    }
  </g>
}

view Pancakes(is_good: Bool) {
  <ellipse cy="22" rx="37" ry="10" fill="#cfe0f2"/>
  for layer in 0..(if is_good { 5 } else { 1 }) {
    <rect x="-26" y={14 - layer * 9} width="52" height="10" rx="5" fill="#efc77e"/>
  }
  if is_good {
    <path
      d="M-22 -22h44q2 14 -4 12q-4 -6 -6 2v12q-4 6 -7 0v-12q-5 -6 -10 0q-3 10 -7 0q-10 -2 -10 -14z"
      fill="#a8551f"
    />
    <rect x="-7" y="-30" width="14" height="8" rx="2" fill="#fde38a"/>
  }
}

view Trout(is_good: Bool) {
  <g transform="rotate(-20)">
    <path d="M-20 0l-17 -14q4 14 0 28z" fill="#6f9c92"/>
    if is_good {
      <path d="M-6 -12l6 -12l12 10M-24 0q30 -32 61 0q-31 32 -61 0z" fill="#8dbcae"/>
      <path d="M-14 1h28" stroke="#ee9fa2" stroke-width="6"/>
      <path d="M-6 -7h.1M4 -9h.1M12 -6h.1M25 -3h.1" stroke-width="3.5"/>
    } else {
      <path d="M-20 0h38M-14 -9l4 9l-4 9M-4 -13l5 13l-5 13M6 -14l5 14l-5 14" fill="none"/>
      <path d="M18 -12q12 4 19 12q-7 8 -19 12zM23 -4l5 5m0 -5l-5 5" fill="#dcd6c8"/>
    }
  </g>
}

view Knitting(is_good: Bool) {
  <path d="M-28 -32l50 62M28 -32l-50 62" stroke="#8a5a3c" stroke-width="3.5"/>
  if is_good {
    <circle cy="4" r="26" fill="#c2412f"/>
    <path
      d="M-20 -10q22 4 34 34M-10 -19q22 8 32 32M-24 2q16 6 24 26M4 -11l8 -6M14 -1l8 -7"
      fill="none"
      stroke="#ee9a86"
    />
  } else {
    <path d="M0 2q-8 12 2 16t-4 18" fill="none" stroke="#c2412f"/>
  }
}

view Haystack(is_good: Bool) {
  <path d="M22 30l7 -52m-7 -13l-1 12l16 2l2 -12m-10 11l2 -12" fill="none" stroke-width="2.4"/>
  if is_good {
    <path d="M-35 30q0 -52 31 -58q31 6 31 58z" fill="#e8c65c"/>
    <path d="M-12 -12l-4 12M4 -12l3 12M-23 10l-2 12M-6 6v14M14 10l2 12" stroke="#b08a2a"/>
  } else {
    <path d="M-32 30h64M-20 30l-4 -9m4 9l4 -12M0 30l3 -8" stroke="#8f7a4a" stroke-width="2.4"/>
  }
}

view HoneyJar(is_good: Bool) {
  <path
    d="M-16 -20q-12 8 -12 26q0 26 12 26h28q12 0 12 -26q0 -18 -12 -26z"
    fill={if is_good { "#f0a92e" } else { "#e9eef0" }}
  />
  if is_good {
    <path d="M-19 -29h34l6 15l-11 -4l-6 5l-6 -5l-6 5l-6 -5l-11 4z" fill="#c2412f"/>
    <path d="M-2 -3l10 6v11l-10 6l-10 -6v-11z" fill="#fff3c4"/>
    <Bee x={31} y={-22}/>
  } else {
    <path
      d="M-26 -4l30 36M-27 14l20 -4M-16 32l4 -20M-22 1q4 12 -5 20M-2 24q-10 -2 -20 6"
      fill="none"
      stroke-width=".8"
    />
  }
}

view Sheaf(is_good: Bool) {
  if is_good {
    for lean in [-36, 36, -18, 18, 0] {
      <g transform="translate(0 18) rotate({lean})">
        <path d="M0 18v-40" stroke="#b08a2a" stroke-width="3"/>
        <path
          d="M0 -20q-12 -16 0 -34q12 18 0 34zM-5 -39l5 4l5 -4M-4 -31l4 4l4 -4"
          fill="#efc75e"
          stroke-width="1.4"
        />
      </g>
    }
    <rect x="-7" y="14" width="14" height="7" rx="2" fill="#c2412f"/>
  } else {
    <path d="M-26 34h48M-8 34q-4 -40 6 -58l16 14" fill="none"/>
    <path d="M14 -10q14 10 6 26q-12 -12 -6 -26z" fill="#8f8168"/>
  }
}

view Apple(is_good: Bool) {
  if is_good {
    <path d="M0 -16c-40 -16 -38 58 0 48c38 10 40 -64 0 -48z" fill="#cf3a2a"/>
    <path d="M0 -14l-3 -18M0 -22q6 -16 22 -11q-6 15 -22 11z" fill="#6fae58"/>
    <path d="M-20 4q0 -9 7 -11" fill="none" stroke="#f6b1a0" stroke-width="3.5"/>
  } else {
    <path d="M-34 22l66 -44M-12 7l-3 -26M8 -6l22 8" stroke="#5d4034" stroke-width="4"/>
    <path d="M4 12q14 4 10 22q-16 -6 -10 -22z" fill="#b58a4a"/>
  }
}

view Potatoes(is_good: Bool) {
  if is_good {
    for x in [0, -16, 16] {
      <ellipse cx={x} cy={x.abs() - 22} rx="16" ry="13" fill="#d5a56a"/>
    }
    <path d="M-4 -26h.1M6 -22h.1M-20 -10h.1M-11 -6h.1M18 -10h.1" stroke="#7a5440" stroke-width="3"/>
  } else {
    <path d="M-28 0q28 -56 56 0" fill="none" stroke="#7a5440" stroke-width="3"/>
  }
  <path d="M-34 0h68l-9 32h-50z" fill="#a9733f"/>
  <path d="M-30 11h60M-27 22h54M-16 1l3 30M0 1v30M16 1l-3 30" stroke="#7a5029"/>
}

view Cabbage(is_good: Bool) {
  if is_good {
    <circle cy="-4" r="25" fill="#c4e28b"/>
    <path d="M8 -27q-20 12 -12 44M-4 -14q16 0 26 20" fill="none" stroke="#5fa548"/>
    <path d="M0 32q-36 0 -36 -42q34 4 36 42q2 -38 36 -42q0 42 -36 42z" fill="#6fae58"/>
    <path d="M-6 26l-20 -24M6 26l20 -24" stroke="#dff0b8"/>
  } else {
    <path
      d="M-28 32h56M-5 32v-24l-16 -14l4 -3l12 8v-16l5 4l5 -5v20l14 -10l3 5l-17 14v23z"
      fill="#b4bd86"
    />
  }
}

view Loaf(is_good: Bool) {
  <rect x="-38" y="20" width="76" height="8" rx="3" fill="#8a5a3c"/>
  if is_good {
    <path d="M-32 20q-8 -42 32 -42t32 42z" fill="#dc9a4c"/>
    <path d="M-20 2l8 -12M-4 2l8 -14M12 2l7 -11" stroke="#fff0cf" stroke-width="4"/>
  } else {
    <path d="M-20 20q2 -24 20 -16l16 16zM-20 18q-14 -4 -10 -20" fill="#b9b4b8"/>
    <circle cx="1" cy="2" r="6" fill="#f0c2b8"/>
    <path d="M8 15h.1M26 18h.1" stroke-width="3"/>
  }
}

view Heart(is_good: Bool) {
  if is_good {
    <path d="M0 -18c-24 -34 -62 14 0 52c62 -38 24 -86 0 -52z" fill="#d9566f"/>
    for x in [-7, 7] {
      <circle cx={x} r="10" fill="none" stroke="#fde38a" stroke-width="3.5"/>
    }
  } else {
    <path
      d="M-4 -18c-24 -34 -62 14 0 52l-5 -20l8 -10l-9 -10zM5 -18c24 -34 62 14 0 52l-5 -20l8 -10l-9 -10z"
      fill="#b79aa4"
    />
  }
}
