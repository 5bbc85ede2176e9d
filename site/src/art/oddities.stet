// Drawings of the things that have no business being in a landscape.
import ./brush { Dot, Sparkle, Steam, Tube }

pub view Bacon() {
  <ellipse class="white" cy="22" rx="38" ry="11"/>
  <path
    class="red"
    d="M-15 22 q-9 -12 0 -23 t0 -23 t2 -23 l26 2 q-10 11 -1 22 t0 22 t0 23 q-13 4 -27 0Z"
  />
  <path class="streak pink" stroke-width="4" d="M-7 20 q-8 -11 0 -21 t0 -22 t1 -21"/>
  <path class="streak cream" stroke-width="2.5" d="M4 20 q-8 -11 0 -21 t0 -22 t1 -20"/>
  <Steam x={-30} y={0}/>
  <Steam x={29} y={-8}/>
}

pub view Tea() {
  <Tube
    d="M-24 -6 q-20 -4 -16 12 q2 10 16 10 M22 14 q12 0 12 -12 q0 -6 6 -10"
    paint="blue"
    width={5}
  />
  <path class="blue" d="M-14 28 q-16 -8 -14 -24 q4 -20 27 -20 t27 20 q2 16 -14 24Z"/>
  <path class="white" d="M-16 -13 q15 -16 30 0Z"/>
  <circle class="gold" cx="-1" cy="-25" r="4"/>
  for i, (x, y) in [(-16, 2), (-1, -2), (14, 2), (-9, 16), (7, 16)] key i {
    <Dot x={x} y={y} r={3.5} paint="white"/>
  }
  <Steam x={40} y={-18}/>
}

pub view Hose() {
  <Tube
    d="M-40 24 q10 6 36 3 q22 -4 12 -16 q-12 -9 -28 -2 q-10 8 6 11 q30 2 26 -32"
    paint="leaf"
    width={5}
  />
  <path class="gold" d="M7 -10 l3 -16 h5 l2 16Z"/>
  <path
    class="streak blue rises"
    stroke-width="3"
    stroke-dasharray="5 6"
    d="M12 -31 q-6 -28 -36 -2 M13 -31 q8 -26 27 2 M12 -31 v-20"
  />
}

pub view Table() {
  <path class="wood" d="M-28 4 h7 v25 h-7Z M21 4 h7 v25 h-7Z"/>
  <path class="white" d="M-28 -16 h56 l9 16 v12 h-74 v-12Z"/>
  <path
    class="streak red"
    opacity=".65"
    stroke-width="5"
    d="M-20 -13 l-6 13 v9 M-7 -13 l-2 13 v9 M7 -13 l2 13 v9 M20 -13 l6 13 v9 M-30 -8 h60 M-34 5 h68"
  />
  <path class="moss" d="M-16 -8 v-17 l3 -4 v-8 h4 v8 l3 4 v17Z"/>
  <path class="gold" d="M2 -7 v-10 l20 -5 v15Z"/>
}

pub view Tale() {
  <path class="plum" d="M-42 6 h84 v22 h-35 q-7 5 -14 0 h-35Z"/>
  <path class="white" d="M0 4 q-18 -10 -38 -4 v22 q20 -5 38 4 q18 -9 38 -4 v-22 q-20 -6 -38 4 v22"/>
  <path
    class="fine"
    d="M-31 9 q12 -2 24 3 M-31 15 q12 -2 24 3 M31 9 q-12 -2 -24 3 M31 15 q-12 -2 -24 3"
  />
  <path class="pink" d="M-22 0 v-24 h12 v10 h3 v-18 h14 v18 h3 v-10 h12 v24 l-22 5Z"/>
  <path class="blue" d="M-25 -24 l9 -14 l9 14Z M-10 -32 l10 -18 l10 18Z M7 -24 l9 -14 l9 14Z"/>
  <path class="night" d="M-4 3 v-9 a4 4 0 0 1 8 0 v9Z"/>
  <Sparkle x={34} y={-26}/>
  <Sparkle x={-35} y={-16}/>
}

pub view Ale() {
  <Tube d="M16 -12 h10 q8 0 8 8 v10 q0 8 -8 8 h-10" paint="foam" width={5}/>
  <rect class="orange" x="-24" y="-26" width="42" height="54" rx="6"/>
  <path class="streak gold" stroke-width="4" d="M-14 -8 v27 M-3 -8 v27 M8 -8 v27"/>
  <path
    class="white"
    d="M-24 -20 q-10 -6 -2 -14 q2 -10 13 -7 q8 -8 17 -1 q13 -3 14 8 q8 7 0 14 q-8 3 -14 -1 q-2 12 -8 10 q-4 -2 -3 -9 q-8 4 -17 0Z"
  />
}

pub view Pie() {
  <path class="slate" d="M-36 8 h72 l-8 20 h-56Z"/>
  <path class="orange" d="M-35 6 q6 -28 35 -28 t35 28Z"/>
  <Tube d="M-36 7 q4.5 5 9 0 t9 0 t9 0 t9 0 t9 0 t9 0 t9 0 t9 0" paint="sand" width={6}/>
  <path class="streak wine" stroke-width="3.5" d="M-12 -12 l-5 7 M0 -14 v9 M12 -12 l5 7"/>
  <Steam x={-9} y={-28}/>
  <Steam x={9} y={-28}/>
}

pub view Pin() {
  <g transform="rotate(14 0 28)">
    <path class="stone" d="M-3 0 h6 l-3 29Z"/>
    <path class="red" d="M-20 2 q0 -12 11 -15 l2 -21 h14 l2 21 q11 3 11 15Z"/>
    <rect class="red" x="-15" y="-45" width="30" height="11" rx="5"/>
    <path class="streak pink" stroke-width="3" d="M-9 -40 h7 M-13 -3 q2 -4 6 -5"/>
  </g>
}

pub view Book() {
  <path class="white" d="M-20 -36 l6 -8 h42 v64 l-6 8Z"/>
  <rect class="moss" x="-26" y="-36" width="48" height="64" rx="3"/>
  <path class="streak gold" d="M-18 -33 v58"/>
  <rect class="gold fine" x="-10" y="-26" width="24" height="14" rx="2"/>
  <path class="fine" d="M-5 -21 h14 M-5 -17 h9"/>
  <path class="wood" d="M-5 28 v-16 a7 7 0 0 1 14 0 v16Z"/>
  <path class="red" d="M8 -40 l2 -12 h7 l-2 12Z"/>
}

pub view Mars() {
  <g class="bobs">
    <circle class="red" cy="-14" r="30"/>
    <path class="white flat" d="M-13 -40 q13 -6 26 0 q-6 6 -13 3 q-7 3 -13 -3Z"/>
    <path class="streak orange" stroke-width="4" d="M-22 -24 q10 -5 18 0 M2 4 q10 2 18 -4"/>
    <circle class="wine fine" cx="12" cy="-20" r="6"/>
    <circle class="wine fine" cx="-12" cy="-4" r="4.5"/>
    <circle class="stone" cx="38" cy="-38" r="4.5"/>
  </g>
  <Sparkle x={-38} y={-38}/>
}

pub view Star() {
  <path class="fine" d="M0 0 q10 12 -2 24"/>
  <rect class="wood" x="-5" y="20" width="6" height="10"/>
  <g class="bobs">
    <path
      class="gold"
      d="M0 -50 l10 20 l22 3 l-16 16 l4 22 l-20 -11 l-20 11 l4 -22 l-16 -16 l22 -3Z"
    />
    <path d="M-6 -21 v2 M6 -21 v2 M-4 -13 q4 4 8 0"/>
  </g>
  <Sparkle x={34} y={-42}/>
  <Sparkle x={-34} y={2}/>
}

pub view Heel() {
  <path class="wine" d="M-32 -10 h14 l-5 39 h-5Z"/>
  <path
    class="red"
    d="M-30 -38 q-12 16 -2 29 q18 4 26 24 q4 13 16 13 h28 q6 -10 -18 -19 q-8 4 -14 -2 q-14 -32 -36 -45Z"
  />
  <path class="streak pink" stroke-width="3" d="M-30 -26 q-2 7 1 11"/>
  <path class="gold" d="M20 9 l-9 -8 l-1 12Z M20 9 l10 -6 l-1 12Z"/>
  <Sparkle x={14} y={-24}/>
}

pub view Bus() {
  <rect class="red" x="-39" y="-32" width="78" height="54" rx="8"/>
  <path class="streak cream" stroke-width="4" d="M-36 -8 h72"/>
  for x in [-32, -15, 2, 19] {
    <rect class="foam fine" x={x} y="-26" width="13" height="12" rx="2"/>
    <rect class="foam fine" x={x} y="-2" width="13" height="11" rx="2"/>
  }
  for x in [-22, 22] {
    <circle class="night" cx={x} cy="22" r="8"/>
    <Dot x={x} y={22} r={3.0} paint="stone"/>
  }
}

pub view Plane() {
  <path d="M14 12 l2 12 M-30 6 l-2 20"/>
  <circle class="night" cx="16" cy="24" r="5"/>
  <circle class="cream" cx="0" cy="-12" r="6"/>
  <path class="gold" d="M-42 -22 q10 -2 14 14 h54 q10 2 10 11 t-10 11 h-20 q-26 -2 -44 -12Z"/>
  <path class="fine" d="M-4 -22 v28 M20 -22 v28"/>
  <rect class="red" x="-14" y="-27" width="44" height="7" rx="3.5"/>
  <rect class="red" x="-12" y="4" width="38" height="7" rx="3.5"/>
  <ellipse class="wood" cx="39" cy="3" rx="3" ry="17"/>
}
