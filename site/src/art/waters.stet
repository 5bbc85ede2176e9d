// Drawings of what's found on water. The water itself is drawn by the map, which joins it up.
import ./brush { Dot, Tube }

pub view Stream() {
  <path class="streak foam" d="M-26 14 q5 -5 10 0 t10 0 t10 0 M8 -12 q4 -4 8 0 t8 0"/>
  <g class="bobs">
    <path class="orange fine" d="M9 -6 l7 2 l-7 3Z"/>
    <path
      class="white fine"
      d="M-16 -2 q8 4 15 1 q-3 -10 5 -10 q8 1 5 10 q4 11 -10 11 q-13 0 -15 -12Z"
    />
    <Dot x={5} y={-6} r={1.2}/>
  </g>
}

pub view Brook() {
  <path class="streak foam" d="M-22 16 q4 -4 8 0 t8 0 M6 -14 q4 -4 8 0 t8 0"/>
  <path
    class="stone"
    d="M-24 -4 q0 -12 10 -11 q9 2 8 11Z M-7 8 q1 -11 9 -10 q9 1 9 10Z M10 20 q1 -9 8 -9 t8 9Z"
  />
}

pub view Spring() {
  <ellipse class="foam" cy="8" rx="25" ry="14"/>
  <path
    class="stone"
    d="M-32 16 q0 -11 9 -9 q6 3 5 12Z M-16 25 q3 -11 11 -8 q5 2 5 9Z M4 26 q2 -9 10 -9 q5 1 5 6Z M20 18 q0 -11 8 -10 q5 2 4 9Z"
  />
  <g class="rises">
    <Tube
      d="M-15 2 q-8 -7 0 -14 t0 -14 M0 6 q-9 -8 0 -16 t0 -16 t0 -14 M15 2 q-8 -7 0 -14 t0 -14"
      paint="white"
      width={5}
    />
  </g>
}

pub view Marsh() {
  <path class="lime fine" d="M6 18 a11 6 0 1 1 10 6 l1 -6Z"/>
  <circle class="pink fine" cx="19" cy="13" r="3.5"/>
  for i, (x, y) in [(-20, 14), (-6, 4), (16, -2)] key i {
    <g transform="translate({x} {y})">
      <path
        class="streak moss"
        stroke-width="2.5"
        d="M0 0 v-36 M0 0 q-2 -14 -10 -20 M0 0 q2 -12 9 -16"
      />
      <rect class="bark fine" x="-3" y="-32" width="6" height="14" rx="3"/>
    </g>
  }
}

pub view Boat() {
  <g class="bobs">
    <path d="M0 8 v-52"/>
    <path class="white" d="M4 -38 q20 16 22 38 h-22Z"/>
    <path class="red" d="M-4 -30 l-18 30 h18Z"/>
    <path class="wood" d="M-29 6 h58 q-4 14 -14 15 h-30 q-10 -1 -14 -15Z"/>
  </g>
  <path class="streak foam" stroke-width="3" d="M-24 22 q4 -4 8 0 t8 0 t8 0 t8 0 t8 0 t8 0"/>
}

pub view Wheel() {
  <g transform="translate(0 -8)">
    <g class="spins">
      for turn in 0..6 {
        <rect
          class="bark"
          x="-3"
          y="-33"
          width="6"
          height="66"
          rx="1"
          transform="rotate({turn * 30})"
        />
      }
      <Tube d="M0 -23 a23 23 0 1 0 .1 0Z" paint="wood" width={5}/>
      <circle class="wood" r="7"/>
    </g>
  </g>
  <path class="white fine" d="M-26 26 q-3 -10 7 -9 q5 -8 12 -2 q7 -6 14 0 q8 -5 12 2 q10 -1 7 9Z"/>
}

pub view Eel() {
  <Tube d="M-30 14 q2 -22 12 -18 q6 3 6 18" paint="plum" width={7}/>
  <g class="bobs">
    <Tube d="M6 16 q10 -16 2 -30 q-4 -14 12 -14" paint="plum" width={10}/>
    <circle class="white fine" cx="15" cy="-30" r="3"/>
    <Dot x={16} y={-30} r={1.3}/>
    <path class="fine" d="M18 -25 q4 1 8 -2"/>
  </g>
  <path class="gold fine" d="M-8 -40 l-10 14 h6 l-3 11 l11 -15 h-6Z"/>
  <path class="streak foam" stroke-width="5" d="M-35 18 q4 -3 8 0 t8 0 t8 0 M-2 20 q4 -3 8 0 t8 0"/>
}
