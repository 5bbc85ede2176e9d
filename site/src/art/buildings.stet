// Drawings of the things that a builder might expect to build.
import ./brush { Dot, Tube }

pub view PostOffice() {
  <rect class="white" x="-32" y="-14" width="64" height="40"/>
  <path class="blue" d="M-38 -12 l9 -26 h58 l9 26Z"/>
  <rect class="cream" x="-14" y="-46" width="28" height="20" rx="2"/>
  <path class="fine" d="M-14 -45 l14 11 l14 -11"/>
  <Dot x={0} y={-34} r={3.0} paint="red"/>
  <path class="red" d="M-8 26 v-20 a8 8 0 0 1 16 0 v20Z"/>
  <path class="gold" d="M-26 -2 h11 v13 h-11Z M15 -2 h11 v13 h-11Z"/>
  <path class="red" d="M-43 32 v-20 a6 6 0 0 1 12 0 v20Z"/>
  <path d="M-40 16 h6"/>
}

pub view House() {
  <rect class="stone" x="11" y="-42" width="9" height="16"/>
  <rect class="cream" x="-26" y="-8" width="52" height="36"/>
  <path class="red" d="M-32 -6 l10 -27 h44 l10 27Z"/>
  <path class="streak wine fine" d="M-22 -24 h44 M-26 -15 h52"/>
  <path class="moss" d="M-18 28 v-18 a6 6 0 0 1 12 0 v18Z"/>
  <rect class="foam" x="4" y="3" width="15" height="13"/>
  <path class="fine" d="M11.5 3 v13 M4 9.5 h15"/>
}

pub view Stable() {
  <path class="wine" d="M-30 28 v-38 l30 -22 l30 22 v38Z"/>
  <Tube d="M-35 -7 l35 -26 l35 26" paint="sand" width={5}/>
  <rect class="night" x="-16" y="-12" width="32" height="24"/>
  <rect class="cream" x="-16" y="10" width="32" height="18"/>
  <path class="fine" d="M-16 10 l32 18 M16 10 l-32 18"/>
  <path class="wood" d="M-7 -5 l-1 -9 l6 5 h4 l6 -5 l-1 9 l-2 18 q-5 5 -10 0Z"/>
  <path class="streak white" stroke-width="2.5" d="M0 -5 v14"/>
  <Dot x={-4} y={-1} r={1.2}/>
  <Dot x={4} y={-1} r={1.2}/>
  <rect class="gold" x="24" y="17" width="17" height="13" rx="3"/>
}

pub view Beacon() {
  <path class="gold flat rises" opacity=".6" d="M0 -35 l-44 -13 v24Z M0 -35 l44 -13 v24Z"/>
  <path class="white" d="M-16 28 l6 -54 h20 l6 54Z"/>
  <path class="red" d="M-11 -16 h22 l1.4 12 h-24.8Z M-13.7 8 h27.4 l1.3 11 h-30Z"/>
  <rect class="gold" x="-7" y="-41" width="14" height="13"/>
  <path class="red" d="M-11 -41 l11 -11 l11 11Z"/>
  <rect class="night" x="-14" y="-29" width="28" height="4" rx="2"/>
  <path class="stone" d="M-27 31 q2 -11 12 -8 q6 2 7 8Z M10 31 q6 -9 14 0Z"/>
}

pub view Stair() {
  <path class="slate" d="M20 -36 l12 -6 v62 l-12 8Z"/>
  <path
    class="white"
    d="M-34 12 l12 -6 h2 v-10 l12 -6 h1 v-10 l12 -6 h1 v-10 l12 -6 h14 l-12 6 v64Z"
  />
  <path class="stone" d="M-34 28 v-16 h14 v-16 h13 v-16 h13 v-16 h14 v64Z"/>
  <path class="fine" d="M-20 12 h40 M-7 -4 h27 M6 -20 h14 M-8 12 v16 M6 -4 v16"/>
  <path d="M20 -39 v-17"/>
  <path class="red" d="M20 -56 l13 4 l-13 5Z"/>
}

pub view Rook() {
  <path class="white" d="M-17 16 q5 -18 4 -38 h26 q-1 20 4 38Z"/>
  <path class="white" d="M-20 -22 v-24 h9 v8 h6 v-8 h10 v8 h6 v-8 h9 v24Z"/>
  <rect class="stone" x="-21" y="13" width="42" height="8" rx="4"/>
  <rect class="white" x="-26" y="20" width="52" height="10" rx="3"/>
  <path class="night" d="M-4 2 v-11 a4 4 0 0 1 8 0 v11Z"/>
  <path class="fine" d="M-20 -28 h40"/>
}

pub view Ride() {
  <g transform="translate(0 -14)">
    <g class="spins">
      <circle class="streak white" r="29" stroke-width="5"/>
      <circle r="29"/>
      <path class="fine" d="M-29 0 h58 M0 -29 v58 M-20 -20 l40 40 M20 -20 l-40 40"/>
      for turn in 0..8 {
        <circle
          class={if turn % 2 == 0 { "red" } else { "gold" }}
          cy="-29"
          r="6.5"
          transform="rotate({turn * 45})"
        />
      }
    </g>
  </g>
  <Tube d="M-17 29 l17 -43 l17 43" paint="blue" width={3}/>
  <circle class="gold" cy="-14" r="5"/>
}

pub view Arcade() {
  <path
    class="white"
    d="M-34 -16 h68 v38 h-7 v-19 a11.5 12 0 0 0 -23 0 v19 h-8 v-19 a11.5 12 0 0 0 -23 0 v19 h-7Z"
  />
  <path class="orange" d="M-39 -14 l7 -22 h64 l7 22Z"/>
  <path
    class="streak wine fine"
    d="M-21 -33 l-3 16 M-10 -33 l-2 16 M0 -33 v16 M10 -33 l2 16 M21 -33 l3 16"
  />
}

pub view Arch() {
  <Tube d="M-27 22 v-24 a27 27 0 0 1 54 0 v24" paint="white" width={4}/>
  <path
    class="leaf"
    d="M-31 6 q-10 -6 -4 -15 q-5 -12 7 -16 q1 -12 14 -11 q6 -9 15 -4 q10 -5 15 4 q12 0 12 11 q12 4 7 16 q6 9 -4 15 q-10 0 -9 -12 q-22 -20 -44 0 q1 12 -9 12Z"
  />
  for i, (x, y) in [(-29, -4), (-21, -20), (-8, -29), (7, -25), (20, -24), (29, -8)] key i {
    <circle class="pink fine" cx={x} cy={y} r="4.5"/>
    <Dot x={x} y={y} paint="red"/>
  }
}

pub view Bridge() {
  <path class="stone" d="M-45 -13 q45 -22 90 0 v-8 q-45 -24 -90 0Z"/>
  <path class="sand flat" d="M-46 -12 q46 -22 92 0 v20 q-46 -22 -92 0Z"/>
  <path class="blue flat" d="M-27 27 a27 20 0 0 1 54 0Z"/>
  <path class="stone" d="M-45 6 q45 -24 90 0 v21 h-18 a27 20 0 0 0 -54 0 h-18Z"/>
  <path class="fine" d="M0 -6 v13 M-15 -4 l4 13 M15 -4 l-4 13 M-30 0 l9 14 M30 0 l-9 14"/>
}

// A bridge that runs from north to south, so that only its parapets show.
pub view BridgeFromAbove() {
  <path class="blue flat" d="M-30 -27 h60 v54 h-60Z"/>
  <path class="sand flat" d="M-15 -42 q-10 42 0 84 h30 q10 -42 0 -84Z"/>
  <path
    class="stone"
    d="M-14 -42 q-10 42 0 84 h-10 q-10 -42 0 -84Z M14 -42 q10 42 0 84 h10 q10 -42 0 -84Z"
  />
  <path class="fine" d="M-28 -21 h10 M-29 0 h10 M-28 21 h10 M28 -21 h-10 M29 0 h-10 M28 21 h-10"/>
}

// The map draws a lane itself, to join it up, so this is all that a lane's tile adds.
pub view Pebbles() {
  <path class="streak wood" opacity=".6" stroke-width="2.5" d="M-8 -3 h2 M5 5 h3 M-2 8 h.5"/>
}
