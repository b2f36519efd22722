// Winter's followers.
import ./features { Expression, Legs, ink }

pub view Frost() {
  <Legs shoes="#5b8fb9"/>
  <path d="M-10 -54h20l11 40l-8 -8l-5 9l-8 -10l-8 10l-5 -9l-8 8z" fill="#8fc6e3"/>
  <path d="M-11 -49l-12 12l8 6M11 -49l13 7l4 -9" fill="none" stroke-width="2.6"/>
  <path d="M25 -38l7 -27" stroke="#8a5a3c" stroke-width="3"/>
  <path d="M32 -64q-7 -6 3 -16q5 12 -3 16z" fill="#fff"/>
  <path d="M0 -44v16M-7 -40l14 8M7 -40l-14 8" stroke="#fff" stroke-width="1.6"/>
  <path d="M-17 -74l-9 -20l12 7l-1 -20l10 15l5 -23l5 23l10 -15l-1 20l12 -7l-9 20z" fill="#fff"/>
  <path d="M-17 -80q17 -9 34 0q2 19 -17 31q-19 -12 -17 -31z" fill="#d5eef8"/>
  <Expression mood={:sly}/>
  <path d="M0 -71l-13 6l13 -1" fill="#8fc6e3" stroke-width="1.3"/>
}

pub view Snow() {
  <path d="M-31 -2q-6 -42 17 -54h28q23 12 17 54q-31 5 -62 0z" fill="#fff"/>
  <path d="M-20 -36h40l3 28q-23 4 -46 0z" fill="#cfe0f2"/>
  <path d="M-20 -22l10 -10l20 20l10 -10l-10 -10l-20 20z" fill="none" stroke="#fff"/>
  <circle cx="-21" cy="-36" r="5" fill="#c2412f"/>
  <circle cx="21" cy="-36" r="5" fill="#c2412f"/>
  <path d="M0 -99q25 10 24 32q-3 14 -24 17q-21 -3 -24 -17q-1 -22 24 -32z" fill="#c2412f"/>
  <path d="M0 -92h.1M-11 -87h.1M11 -87h.1M-19 -76h.1M19 -76h.1" stroke="#fff" stroke-width="3"/>
  <circle cy="-69" r="17" fill="#fff"/>
  <path d="M0 -51l-11 9l8 1zl11 9l-8 1z" fill="#c2412f"/>
  <Expression mood={:beaming}/>
}

pub view LongEvenings() {
  <path d="M-11 -55h22q7 28 12 54h-62q22 -8 28 -54z" fill="#3d3f7d"/>
  <path
    d="M-4 -40h.1M8 -28h.1M-9 -22h.1M2 -12h.1M-20 -7h.1M15 -8h.1"
    stroke="#f8dc82"
    stroke-width="3.5"
  />
  <path d="M10 -46q7 12 17 8M21 -39h14" fill="none" stroke-width="3"/>
  <rect x="25" y="-54" width="6" height="14" fill="#fff6dc"/>
  <path d="M28 -56q-7 -4 0 -13q7 9 0 13z" fill="#f7a531" stroke-width="1.2"/>
  <circle cy="-70" r="18" fill="#f8ebbd"/>
  <path d="M18 -79q-2 -27 -26 -24q-20 4 -23 33q6 -13 13 -15v6z" fill="#5a55a3"/>
  <path d="M-19 -77q19 -8 38 0v-6q-19 -8 -38 0z" fill="#fff6dc"/>
  <circle cx="-31" cy="-67" r="4.5" fill="#f8dc82"/>
  <Expression mood={:sleepy} y={-68}/>
}

pub view Wolf() {
  <path d="M-14 -22q-24 4 -22 -26q7 12 22 12z" fill="#8b8e9c"/>
  <Legs shoes="#8b8e9c"/>
  <path d="M-13 -55h26l5 37h-36z" fill="#5c4a66"/>
  <path d="M13 -47l13 9l2 -8" fill="none" stroke-width="3"/>
  <path d="M28 -40v-25M24 -65v8h8v-8" fill="none" stroke-width="1.6"/>
  <path d="M-13 -53h26l-13 26z" fill="#fff"/>
  <path d="M-18 -78l-3 -23l15 13h12l15 -13l-3 23l7 13l-25 15l-25 -15z" fill="#9a9dab"/>
  <path d="M-16 -91l2 8M16 -91l-2 8" stroke="#e9b4b0" stroke-width="3"/>
  <path d="M0 -73q14 14 0 23q-14 -9 0 -23z" fill="#eceaf0" stroke="none"/>
  <path d="M-15 -77l11 4q-8 5 -11 -4zM15 -77l-11 4q8 5 11 -4z" fill="#f6c445" stroke-width="1.4"/>
  <path d="M-3 -66h6l-3 4z" fill={ink}/>
  <path d="M-11 -61q11 7 22 0M-6 -58l1 3M6 -58l-1 3" fill="none" stroke-width="1.5"/>
}

pub view NorthWind() {
  <path d="M-22 -52h44q2 20 -14 32q-8 8 4 19q-24 -3 -23 -20q-13 -12 -11 -31z" fill="#86b5b5"/>
  <path d="M-16 -37q16 6 31 -1M-9 -26q8 3 15 -1M-6 -15h5" fill="none" stroke="#fff"/>
  <path d="M14 -55q12 -8 25 -3l-4 5l5 6q-12 -5 -24 2q-18 5 -34 -2v-8z" fill="#e0a030"/>
  <path
    d="M-19 -76q-3 -22 19 -21q16 1 28 -8q-1 9 -7 13q8 1 14 -3q-2 11 -11 13q5 3 10 2q-6 8 -16 7z"
    fill="#fff"
  />
  <path d="M-16 -78q16 -14 32 0q12 14 -2 23q-14 6 -28 0q-14 -9 -2 -23z" fill="#bfdedb"/>
  <Expression mood={:puffing}/>
  <path d="M-25 -64h-9a4 4 0 1 1 4 -5M-25 -58h-14" fill="none" stroke-width="1.4"/>
}
