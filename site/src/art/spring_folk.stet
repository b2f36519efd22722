// Spring's followers.
import ./features { Bee, Expression, Legs, Suitcase, ink }

pub view Sunshine() {
  <Legs shoes="#c2412f"/>
  <path d="M-9 -54h18l13 36q-22 7 -44 0z" fill="#f08a3c"/>
  <path d="M-17 -26q17 6 34 0" fill="none" stroke="#ffe9a8" stroke-width="3"/>
  <path d="M-11 -45q-14 2 -20 -9M11 -45l16 11" fill="none" stroke-width="2.6"/>
  <Suitcase x={27} color="#5fa3b8"/>
  for ray in 0..12 {
    <path d="M-6 -17l6 -13l6 13z" fill="#f7a531" transform="translate(0 -72) rotate({ray * 30})"/>
  }
  <circle cy="-72" r="19" fill="#fbd75b"/>
  <Expression mood={:beaming} y={-72}/>
}

pub view Mud() {
  <ellipse cy="-1" rx="33" ry="4" fill="#6f4a33"/>
  <path d="M-3 -22v20h-19q0 -7 8 -7v-13zM3 -22v20h19q0 -7 -8 -7v-13z" fill="#4f7d4a"/>
  <path
    d="M-19 -76q19 -20 38 0q2 16 8 28q6 14 1 26q-4 5 -6 -3q-3 -4 -6 3q-6 4 -11 -1q-2 12 -7 1q-8 2 -14 -2q-3 13 -9 5q-8 -13 -2 -29q6 -12 8 -28z"
    fill="#a06f4b"
  />
  <path d="M-14 -42h.1M12 -36h.1M4 -47h.1M-5 -32h.1" stroke="#6f4a33" stroke-width="5"/>
  <path d="M8 -92q-2 -12 5 -11q5 1 7 -4" fill="none" stroke="#e9908d" stroke-width="4"/>
  <path d="M-28 -79q6 -4 9 -5q4 -13 24 -11q14 2 15 15z" fill="#70805a"/>
  <Expression mood={:cheerful} y={-68}/>
}

view Sprout(x: Int, y: Int, scale: F64) {
  <path d="M{x / 2} -34L{x} {y}" stroke="#3f7a3c" stroke-width="4"/>
  <g transform="translate({x} {y}) scale({scale})">
    <path d="M0 -16q-20 2 -21 -15q18 -3 21 15q3 -18 21 -15q-1 17 -21 15z" fill="#5fa548"/>
    <circle r="16" fill="#c4e28b"/>
    <Expression mood={:cheerful} y={0} scale={0.85}/>
  </g>
}

pub view Seedlings() {
  <Legs shoes="#5fa548"/>
  <Sprout x={-24} y={-50} scale={0.6}/>
  <Sprout x={24} y={-53} scale={0.6}/>
  <Sprout x={0} y={-68} scale={1.0}/>
  <path d="M-19 -32h38l-5 21h-28z" fill="#cf6f45"/>
  <rect x="-22" y="-39" width="44" height="9" rx="2" fill="#df8457"/>
}

pub view Rain() {
  <Legs shoes="#3f6fa8"/>
  <path d="M-11 -56h22l10 39h-42z" fill="#f2c94c"/>
  <path d="M0 -52v35M5 -42h.1M5 -32h.1M12 -46l15 6" fill="none" stroke-width="2.4"/>
  <path d="M28 -2v-40q0 -6 6 -4" fill="none"/>
  <path d="M22 -34h12l-6 27z" fill="#3f6fa8"/>
  <path d="M-26 -49l-2 6M-33 -38l-2 6M-26 -28l-2 6M-33 -17l-2 6" stroke="#4d8fd1" stroke-width="3"/>
  <path
    d="M-18 -55a12 12 0 0 1 -3 -23a13 13 0 0 1 19 -13a13 13 0 0 1 22 12a12 12 0 0 1 -2 24z"
    fill="#a9bdd6"
  />
  <Expression mood={:glum} y={-72}/>
}

pub view Lamb(y: Int, scale: F64) {
  <g transform="translate(0 {y}) scale({scale})">
    <path d="M-13 -8q-14 -3 -16 8q10 4 16 -3zM13 -8q14 -3 16 8q-10 4 -16 -3z" fill="#f0c2b8"/>
    <ellipse rx="15" ry="17" fill="#fbeee0"/>
    <path
      d="M-13 -8a6 6 0 0 1 -1 -12a7 7 0 0 1 14 -3a7 7 0 0 1 14 3a6 6 0 0 1 -1 12a7 6 0 0 1 -13 -1a7 6 0 0 1 -13 1z"
      fill="#fff"
    />
    <Expression mood={:cheerful} y={4} scale={0.8}/>
  </g>
}

// They're traveling on one adult's papers, so they share one adult's coat.
pub view Lambs() {
  <Legs shoes="#2e2433"/>
  <path d="M-15 -57h30l7 45h-44z" fill="#c9a46a"/>
  <path d="M-15 -56l-12 27l7 2M15 -56l12 27l-7 2" fill="#c9a46a"/>
  <Lamb y={-21} scale={0.5}/>
  <Lamb y={-40} scale={0.5}/>
  <Lamb y={-71} scale={1.0}/>
}

pub view Blossom() {
  <Legs shoes="#d9628a"/>
  <path
    d="M-7 -52h14q18 16 19 34q-9 5 -14 -2q-12 12 -24 0q-5 7 -14 2q1 -18 19 -34z"
    fill="#ee93b0"
  />
  <path d="M-7 -52h14l6 15l-9 -4l-4 8l-4 -8l-9 4z" fill="#6fae58"/>
  <path d="M-10 -46q-12 4 -19 -3M10 -46q12 4 19 -3" fill="none" stroke-width="2.6"/>
  for petal in 0..5 {
    <path
      d="M0 0q-24 -20 -8 -30q5 -2 8 2q3 -4 8 -2q16 10 -8 30z"
      fill="#f9c4d4"
      transform="translate(0 -73) rotate({petal * 72})"
    />
  }
  <circle cy="-73" r="15" fill="#fff3d6"/>
  <Expression mood={:sleepy} y={-74} scale={0.85}/>
}

pub view Bees() {
  <path d="M-25 -1q-2 -38 25 -38t25 38z" fill="#dcae5c"/>
  <path d="M-24 -11h48M-22 -21h44M-17 -30h34" stroke="#a87a35"/>
  <path d="M-6 -1a6 8 0 0 1 12 0z" fill={ink}/>
  <path d="M-14 -58q-26 -24 -24 -2q4 10 24 6zM14 -58q26 -24 24 -2q-4 10 -24 6z" fill="#eef8fc"/>
  <ellipse cy="-50" rx="16" ry="16" fill="#f6c445"/>
  <path d="M-14 -49q14 5 28 0M-10 -40q10 3 20 0" fill="none" stroke-width="4"/>
  <path d="M-6 -86l-6 -11M6 -86l6 -11"/>
  <path d="M-12 -97h.1M12 -97h.1" stroke-width="6"/>
  <circle cy="-71" r="17" fill="#f6c445"/>
  <path d="M-14 -80q14 -16 28 0q-14 -4 -28 0z" fill={ink}/>
  <Expression mood={:cheerful}/>
  <Bee x={-32} y={-30}/>
  <Bee x={31} y={-88}/>
}
