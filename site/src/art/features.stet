// The parts that the travelers' drawings share. A figure stands at the origin and is about 115
// units tall, with its face centered 70 units up. Outlines come from the class "inked".

pub const ink = "#2e2433"

pub table Mood | eyes: Str                        | mouth: Str {
  cheerful     | "M-7 -3v1.5M7 -3v1.5"            | "M-5 6q5 6 10 0"
  sly          | "M-10 -4l6 2M10 -4l-6 2"         | "M-4 9q6 2 9 -3"
  sleepy       | "M-10 -2q3 3 6 0M4 -2q3 3 6 0"   | "M-3 8q3 2 6 0"
  glum         | "M-7 -2v1.5M7 -2v1.5"            | "M-4 9q4 -4 8 0"
  beaming      | "M-10 -1q3 -4 6 0M4 -1q3 -4 6 0" | "M-6 5q6 8 12 0"
  puffing      | "M-10 -6l6 3M10 -6l-6 3"         | "M0 5a2.5 3 0 1 0 .1 0"
}

pub view Expression(mood: Mood, x: Int = 0, y: Int = -70, scale: F64 = 1.0) {
  <g transform="translate({x} {y}) scale({scale})" fill="none">
    <path d="M-12 5h.1M12 5h.1" stroke="#e8705f" stroke-width="7" opacity=".5"/>
    <path d={mood.eyes} stroke-width={if mood is :cheerful | :glum { 3.8 } else { 2.2 }}/>
    <path d={mood.mouth}/>
  </g>
}

pub view Legs(shoes: Literal) {
  <path d="M-7 -22v18M7 -22v18" stroke-width="3"/>
  <path d="M-4 0v-6q-12 -1 -13 6zM4 0v-6q12 -1 13 6z" fill={shoes}/>
}

pub view Suitcase(x: Int, color: Literal) {
  <g transform="translate({x} -30)">
    <path d="M-4 0v-4h8v4" fill="none"/>
    <rect x="-11" width="22" height="16" rx="2" fill={color}/>
    <path d="M-6 0v16M6 0v16" stroke-width="1.2"/>
  </g>
}

pub view Bee(x: Int, y: Int) {
  <g transform="translate({x} {y})" stroke-width="1.2">
    <path d="M0 -2q-7 -9 -1 -8q2 2 1 8q8 -8 2 -8" fill="#fff"/>
    <ellipse rx="6" ry="4" fill="#f6c445"/>
    <path d="M-2 -3v6M2 -3v6" stroke-width="1.8"/>
  </g>
}
