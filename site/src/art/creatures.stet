// Drawings of people and animals.
import ./brush { Dot, Person, Tube }

pub view Bride() {
  <path class="foam" d="M0 -40 q-22 8 -26 52 l26 -8 l26 8 q-4 -44 -26 -52Z"/>
  <path class="white" d="M-7 -22 h14 l-1 14 q18 12 21 36 q-27 7 -54 0 q3 -24 21 -36Z"/>
  <path class="fine" d="M-22 17 q7 7 14 1 q8 7 16 0 q7 6 14 -1"/>
  <circle class="cream" cy="-30" r="9"/>
  <path class="bark fine" d="M-9 -30 a9 9 0 0 1 18 0 q-6 -1 -9 -5 q-3 4 -9 5Z"/>
  <path class="gold fine" d="M-6 -38 l-1 -7 l4 3 l3 -5 l3 5 l4 -3 l-1 7Z"/>
  <path class="fine" d="M-4 -29 v.5 M4 -29 v.5 M-2 -25 q2 2 4 0"/>
  <circle class="red fine" cx="-4" cy="-5" r="4"/>
  <circle class="pink fine" cx="4" cy="-5" r="4"/>
  <circle class="pink fine" cy="-10" r="4"/>
}

pub view Team() {
  <rect class="streak white" x="-36" y="-34" width="72" height="46" stroke-width="4"/>
  <path
    class="streak white fine"
    d="M-36 -22 h72 M-36 -10 h72 M-18 -34 v46 M0 -34 v46 M18 -34 v46"
  />
  <Person x={-23} y={24} coat="red" hair="gold"/>
  <Person x={0} y={20} coat="red" hair="ink" skin="wood"/>
  <Person x={23} y={24} coat="red"/>
  <path class="streak white" stroke-width="3" d="M-23 4 v11 M0 0 v11 M23 4 v11"/>
  <circle class="white" cx="9" cy="28" r="7"/>
  <path class="ink fine" d="M9 25 l3 2 l-1 3.5 h-4 l-1 -3.5Z"/>
}

pub view Crowd() {
  <Person x={-14} y={6} coat="plum" hair="stone"/>
  <Person x={12} y={4} coat="gold" hair="ink" skin="bark"/>
  <Person x={-28} y={26} coat="blue" hair="ink" skin="wood"/>
  <Person x={28} y={25} coat="moss" hair="orange"/>
  <Person x={0} y={31} coat="pink"/>
}

pub view Dragoon() {
  <Tube d="M25 29 v-68" paint="wood" width={1}/>
  <path class="gold" d="M26 -40 h18 l-6 5 l6 5 h-18Z"/>
  <path class="night" d="M-9 8 h18 v17 l4 4 h-11 l-2 -14 l-2 14 h-11 l4 -4Z"/>
  <Tube d="M8 -11 l8 8 l8 -4 M-9 -11 l-6 14" paint="red" width={4}/>
  <path class="red" d="M-11 10 v-20 q11 -9 22 0 v20Z"/>
  <path class="streak white" stroke-width="2.5" d="M-8 -10 l16 15 M8 -10 l-16 15"/>
  <circle class="cream" cy="-22" r="9"/>
  <path class="white" d="M0 -38 q2 -16 -16 -10 q6 4 2 14 q6 -6 14 -4Z"/>
  <path class="gold" d="M-11 -25 q0 -15 11 -15 t11 15Z"/>
  <path d="M-6 -18 q3 1 6 -2 q3 3 6 2"/>
}

pub view Dragon() {
  <Tube d="M-14 20 q-26 8 -26 -14" paint="red" width={6}/>
  <path class="gold" d="M-47 6 l7 -13 l7 13Z"/>
  <path class="orange" d="M-6 0 q-4 -28 -22 -42 q-12 10 -16 24 q8 -3 11 5 q8 -2 11 7Z"/>
  <path class="fine" d="M-28 -42 l-5 29 M-28 -42 l6 36"/>
  <path class="gold" d="M3 -38 l-7 -13 l13 8 l2 -10 l6 12Z"/>
  <path
    class="red"
    d="M-22 28 q-6 -26 18 -32 q6 -6 3 -22 q0 -18 17 -16 q6 6 18 8 q5 9 -3 13 l-15 2 q10 26 0 40 l7 7Z"
  />
  <path class="cream fine" d="M15 -14 q10 24 -1 36 q-12 2 -10 -10 q9 -10 11 -26Z"/>
  <path d="M-14 14 q14 -4 10 10 l5 4"/>
  <circle class="white fine" cx="13" cy="-33" r="3.5"/>
  <Dot x={14} y={-33}/>
  <path
    class="gold fine flickers"
    d="M35 -22 q14 -2 14 12 q-3 -3 -5 -2 q1 6 -4 9 q-1 -6 -4 -7 q-4 -4 -1 -12Z"
  />
}

pub view Boa() {
  <Tube
    d="M38 16 q-4 10 -18 9 h-38 q-16 -6 0 -12 h28 q14 -7 -2 -13 q-20 -4 -12 -18 q4 -10 14 -10"
    paint="lime"
    width={10}
  />
  <ellipse class="lime" cx="15" cy="-29" rx="13" ry="9"/>
  <path class="streak red" d="M28 -27 h7 l4 -3 m-4 3 l4 3"/>
  <circle class="white fine" cx="16" cy="-32" r="3.5"/>
  <Dot x={17} y={-32}/>
  for i, (x, y) in [(-18, 24), (-4, 25), (10, 25), (24, 24), (-12, 13), (4, 13), (12, 2), (-4, -7)]
      key i {
    <Dot x={x} y={y} r={2.8} paint="moss"/>
  }
}

pub view Crow() {
  <path class="wood" d="M-34 14 h68 v7 h-68Z M-28 8 h8 v22 h-8Z M20 8 h8 v22 h-8Z"/>
  <path d="M-3 14 v-12 M6 14 v-12"/>
  <path class="gold" d="M21 -34 l16 6 l-16 4Z"/>
  <path
    class="night"
    d="M-38 2 q26 -14 38 -30 q2 -14 14 -13 q12 3 9 18 q2 26 -22 28 q-10 0 -16 -3Z"
  />
  <path class="streak slate" d="M8 -18 q2 18 -24 14"/>
  <Dot x={14} y={-31} r={3.0} paint="white"/>
  <Dot x={15} y={-31} r={1.4}/>
}

pub view Cow() {
  <path d="M-32 -8 q-9 6 -7 20"/>
  <path
    class="white"
    d="M-32 -6 q0 -12 12 -12 h32 q10 0 10 12 v34 h-8 v-14 h-4 v14 h-8 v-14 h-14 v14 h-8 v-14 h-4 v14 h-8Z"
  />
  <path
    class="night flat"
    d="M-22 -17 h18 q0 14 -10 14 q-10 -2 -8 -14Z M-3 6 q2 -10 10 -7 q6 6 -1 10 q-6 2 -9 -3Z"
  />
  <path class="gold" d="M16 -26 q-6 -4 -3 -10 q2 5 8 6Z M32 -26 q6 -4 3 -10 q-2 5 -8 6Z"/>
  <path class="night" d="M14 -24 q-9 -2 -10 4 q6 4 10 0Z M34 -24 q9 -2 10 4 q-6 4 -10 0Z"/>
  <rect class="white" x="13" y="-30" width="22" height="28" rx="10"/>
  <ellipse class="pink" cx="24" cy="-6" rx="12" ry="8"/>
  <path d="M20 -6 v1 M28 -6 v1 M19 -20 v1.5 M29 -20 v1.5"/>
}

pub view Carrier() {
  <path class="legs" stroke-width="4" d="M-4 8 v-10 M4 8 v-10"/>
  <path class="gold" d="M-11 0 q0 -22 11 -22 t11 22Z"/>
  <circle class="cream" cy="-28" r="8.5"/>
  <path class="blue" d="M-9 -31 q0 -9 9 -9 t9 8 l5 2Z"/>
  <path d="M0 -26 v1 M5 -26 v1 M5 -19 l-12 11"/>
  <rect class="red" x="-16" y="-10" width="14" height="11" rx="2"/>
}

pub view Builder() {
  <Person x={0} y={8} coat="orange"/>
  <path class="white" d="M-10 -23 h20 l-3 -2 q0 -7 -7 -7 t-7 7Z"/>
  <g class="hammer">
    <Tube d="M-7 -7 l-10 -12" paint="wood" width={1}/>
    <path class="slate" d="M-24 -18 l10 -9 l4 4 l-10 9Z"/>
  </g>
}
