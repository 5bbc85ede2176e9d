// The wax seal that a finished commission earns.
import ../progress { Seal }

pub view WaxSeal(seal: Seal) {
  <svg class="wax-seal drawing" viewBox="-30 -30 60 60" role="img" aria-label="{seal.name} seal">
    <g class={seal.name}>
      <path d="M0 -26 q9 -4 14 4 q10 1 10 11 q6 8 1 15 q1 10 -8 14 q-5 9 -15 7 q-9 4 -15 -4 q-10 -2 -10 -12 q-6 -7 -1 -15 q-1 -10 8 -14 q6 -9 16 -6Z"/>
      <circle class="fine" r="18"/>
      <path class="white fine" d="M0 -12 q8 10 8 14 a8 8 0 0 1 -16 0 q0 -4 8 -14Z"/>
    </g>
  </svg>
}
