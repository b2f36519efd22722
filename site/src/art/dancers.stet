// The shaggy dancers who have come to chase Winter out.

pub table Costume | fur: Literal | tufts: Literal | mask: Literal | horn: Str {
  goat            | "#f3e7cf"    | "#b9a582"      | "#c2412f"     | "M8 -92q4 -22 20 -26q-8 12 -10 30z"
  ox              | "#6b4a38"    | "#a07c5f"      | "#e9b44c"     | "M13 -90q18 0 20 -20q9 26 -17 29z"
  ram             | "#484252"    | "#837c91"      | "#d9604a"     | "M9 -93q22 -14 27 6q0 14 -13 11q9 -5 3 -11q-5 -3 -10 3z"
}

pub view Dancer(costume: Costume) {
  <g class="inked dancer {costume.name}">
    <path class="left-leg" d="M-5 -28v28h-19q0 -7 7 -8v-20z" fill={costume.tufts}/>
    <path class="right-leg" d="M5 -28v28h19q0 -7 -7 -8v-20z" fill={costume.tufts}/>
    <path d="M41 -48l5 -56" stroke="#7a5440" stroke-width="3.5"/>
    <path d="M46 -104q8 -3 15 5l-8 1l5 9q-9 -2 -13 -8z" fill="#c2412f" stroke-width="1.2"/>
    for side in [-1, 1] {
      <g transform="scale({side} 1)">
        <path d="M18 -68l22 -14l7 8l-3 10l-5 -2l-2 11l-5 -3l-6 11z" fill={costume.fur}/>
        <path d={costume.horn} fill="#f6ead2"/>
      </g>
    }
    <path
      d="M0 -98q20 0 24 24l-4 -1l10 21l-5 -1l9 21l-5 -1l5 18l-9 -5l-3 9l-7 -7l-5 9l-6 -8l-4 8l-4 -8l-6 8l-5 -9l-7 7l-3 -9l-9 5l5 -18l-5 1l9 -21l-5 1l10 -21l-4 1q4 -24 24 -24z"
      fill={costume.fur}
    />
    <path
      d="M-18 -62l-3 10M18 -62l3 10M-9 -53l-1 7M9 -53l1 7M-26 -31l-1 6M26 -31l1 6"
      stroke={costume.tufts}
    />
    <Mask color={costume.mask}/>
    <path d="M-28 -45q28 8 56 0" fill="none" stroke="#c2412f" stroke-width="4"/>
    for x in [-17, 0, 17] {
      <path class="bell" d="M{x - 4} -41h8l3 15h-14z" fill="#e0a93c" stroke-width="1.4"/>
    }
  </g>
}

view Mask(color: Literal) {
  <path d="M-13 -88q13 -5 26 0q4 28 -13 33q-17 -5 -13 -33z" fill={color}/>
  <path d="M-6 -79h.1M6 -79h.1" stroke="#fff" stroke-width="8"/>
  <path d="M-6 -79h.1M6 -79h.1" stroke-width="3.5"/>
  <path d="M-8 -69h16q-1 8 -8 8t-8 -8zM-3 -69v7M3 -69v7M0 -77v4" fill="#fff" stroke-width="1.2"/>
}

pub view Bonfire() {
  <g class="inked">
    <path
      class="flame"
      d="M-13 -4q-10 -16 2 -28q0 7 4 8q-2 -14 9 -24q0 14 8 20q2 -3 2 -7q11 16 1 31z"
      fill="#f08a3c"
    />
    <path class="flame" d="M-6 -4q-4 -12 6 -22q10 12 6 22z" fill="#fbd75b" stroke="none"/>
    <path d="M-18 0l36 -7M18 0l-36 -7" stroke="#5d4034" stroke-width="5"/>
  </g>
}
