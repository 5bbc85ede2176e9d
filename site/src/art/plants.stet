// Drawings of what grows, and of the lie of the land.
import ./brush { Dot, Sparkle, Tube }

pub view Pine() {
  <rect class="bark" x="-4" y="14" width="8" height="15"/>
  <path class="moss" d="M0 -48 l16 24 h-7 l15 21 h-8 l14 21 q-30 7 -60 0 l14 -21 h-8 l15 -21 h-7Z"/>
  <path class="streak leaf" d="M-3 -35 l-5 8 M-5 -17 l-8 11 M-9 3 l-8 11"/>
}

pub view Larch() {
  <rect class="bark" x="-3" y="12" width="6" height="17"/>
  <path
    class="gold"
    d="M0 -50 q3 14 12 19 l-6 2 q4 11 13 15 l-8 2 q5 11 14 14 l-8 3 q4 8 12 11 q-29 7 -58 0 q8 -3 12 -11 l-8 -3 q9 -3 14 -14 l-8 -2 q9 -4 13 -15 l-6 -2 q9 -5 12 -19Z"
  />
  <path class="streak orange" d="M0 -30 v44 M0 -20 l7 5 M0 -10 l-9 7 M0 0 l12 9"/>
}

pub view Bush() {
  <path
    class="leaf"
    d="M-24 28 q-13 -8 -4 -20 q-3 -15 12 -16 q6 -14 20 -7 q15 -2 16 12 q14 4 9 17 q4 11 -6 14Z"
  />
  <path class="streak lime" d="M-19 4 q1 -6 8 -6 M-6 -6 q4 -5 10 -2"/>
  for i, (x, y) in [(-15, 17), (-3, 7), (12, 3), (7, 19), (20, 15)] key i {
    <circle class="red fine" cx={x} cy={y} r="2.8"/>
  }
}

pub view Hedge() {
  <rect class="moss" x="-40" y="-8" width="80" height="36" rx="9"/>
  <rect class="leaf" x="-40" y="-16" width="80" height="18" rx="9"/>
  <path class="streak leaf" d="M-30 12 q3 4 6 0 M-14 19 q3 4 6 0 M2 10 q3 4 6 0 M20 18 q3 4 6 0"/>
  <path class="streak lime" d="M-26 -7 h8 M-4 -9 h6 M16 -6 h9"/>
}

// The length of hedge that joins one to the next one south.
pub view HedgeGoingSouth() {
  <rect class="leaf" x="-13" y="-6" width="26" height="98" rx="9"/>
  <path class="streak lime" d="M-5 14 h7 M-2 38 h7 M-6 62 h7"/>
}

pub view Maize() {
  <rect class="wood flat" x="-43" y="4" width="86" height="32" rx="12"/>
  for i, (x, y) in [(-13, 14), (14, 14), (-28, 29), (0, 30), (28, 29)] key i {
    <g class="fine" transform="translate({x} {y})">
      <path d="M0 0 v-38 m-4 -3 l4 5 l4 -5"/>
      <ellipse class="gold" cy="-23" rx="4.5" ry="10"/>
      <path class="leaf" d="M0 -3 q-2 -17 -13 -19 q3 15 13 19 q2 -17 13 -19 q-3 15 -13 19Z"/>
    </g>
  }
}

pub view Maze() {
  <rect class="sand" x="-38" y="-38" width="76" height="72" rx="4"/>
  <Tube
    d="M-8 32 h-28 v-68 h72 v68 h-28 v-14 h14 v-26 M8 18 h-30 v-40 h44 M-8 4 v-12 h16 v12 h14"
    paint="leaf"
    width={5}
  />
  <circle class="red fine" cy="1" r="2.5"/>
}

pub view Oat() {
  <Tube d="M-4 29 q-4 -48 14 -74" paint="gold" width={2}/>
  <path class="lime" d="M-4 27 q-4 -20 -24 -22 q8 16 24 22 q6 -18 24 -18 q-8 15 -24 18Z"/>
  for i, (x, y, lean) in [
    (-3, -12, 50), (-2, -14, -55), (2, -29, 60), (3, -30, -60), (10, -45, 65), (10, -45, -65),
  ]
      key i {
    <g transform="translate({x} {y}) rotate({lean})">
      <path class="fine" d="M0 0 v30"/>
      <path class="gold" d="M0 6 q9 9 0 21 q-9 -12 0 -21Z"/>
    </g>
  }
}

pub view Stem() {
  <path class="wood" d="M-20 30 q20 -16 40 0Z"/>
  <Tube d="M0 24 q-14 -14 0 -30 t-2 -36" paint="leaf" width={7}/>
  <path
    class="lime"
    d="M-8 8 q-12 -16 -27 -6 q12 15 27 6Z M9 -12 q10 -16 27 -8 q-10 16 -27 8Z M0 -26 q-12 -12 -25 -4 q11 12 25 4Z"
  />
  <path class="fine" d="M3 14 q16 2 17 -7 q-1 -6 -6 -3"/>
  <path class="white" d="M-18 -38 q-8 -9 3 -12 q5 -11 15 -4 q12 -5 14 5 q12 4 4 11Z"/>
}

pub view Ridge() {
  <path class="slate" d="M-48 28 l22 -48 l10 12 l18 -38 l16 32 l8 -8 l22 50Z"/>
  <path
    class="night flat"
    opacity=".35"
    d="M2 -46 l16 32 l8 42 h-22 l5 -30Z M-26 -20 l10 12 l-6 36 h-8Z"
  />
  <path class="white" d="M2 -46 l11 22 l-7 -3 l-4 7 l-5 -7 l-6 4Z M-26 -20 l7 9 l-6 -1 l-7 5Z"/>
  <path class="leaf" d="M-48 29 q12 -16 28 -5 q16 -8 32 0 q20 -12 36 5Z"/>
}

pub view Edge() {
  <path
    class="night"
    d="M-40 -26 l16 -8 l18 5 l20 -7 l26 10 l-3 26 l4 24 l-22 11 l-20 -5 l-20 5 l-20 -12 l4 -22Z"
  />
  <path
    class="bark"
    d="M-40 -26 l16 -8 l18 5 l20 -7 l26 10 l-2 14 l-12 -4 l-9 5 l-10 -7 l-14 7 l-12 -6 l-16 4Z"
  />
  <path class="cream flat" d="M20 0 a11 11 0 1 0 7 17 a10 10 0 0 1 -7 -17Z"/>
  <Sparkle x={-18} y={10}/>
  for i, (x, y) in [(-28, -2), (-4, -2), (-4, 20), (-27, 22), (31, -3)] key i {
    <Dot x={x} y={y} r={1.3} paint="white"/>
  }
  <path d="M-22 -33 v-10"/>
  <path class="gold" d="M-33 -40 l11 -18 l11 18Z"/>
  <path d="M-22 -51 v4 m0 3.5 v.1"/>
}

pub view Arc() {
  <path stroke-width="23" d="M-30 20 v-6 a30 36 0 0 1 60 0 v6"/>
  <g stroke-width="5">
    <path class="streak red" d="M-37 20 v-6 a37 43 0 0 1 74 0 v6"/>
    <path class="streak gold" d="M-32 20 v-6 a32 38 0 0 1 64 0 v6"/>
    <path class="streak leaf" d="M-27 20 v-6 a27 33 0 0 1 54 0 v6"/>
    <path class="streak blue" d="M-23 20 v-6 a23 29 0 0 1 46 0 v6"/>
  </g>
  for x in [-44, 15] {
    <path class="white" d="M{x} 32 q-7 -9 2 -12 q4 -10 13 -5 q10 -3 11 6 q9 4 3 11Z"/>
  }
}
