// Pieces that many drawings share. A drawing is made for a plot that's 100 units square, with the
// origin in its middle, and stands on the line y = 28. The paints are in site/paints.css.

// A thick line with an ink outline, such as a hose or a stalk.
pub view Tube(d: Str, paint: HtmlName, width: Int) {
  <path d={d} stroke-width={width + 4}/>
  <path class="streak {paint}" d={d} stroke-width={width}/>
}

pub view Dot(x: Int, y: Int, r: F64 = 1.6, paint: HtmlName = "ink") {
  <circle class="flat {paint}" cx={x} cy={y} r={r}/>
}

pub view Sparkle(x: Int, y: Int) {
  <path class="gold fine" d="M{x} {y - 6} q1 5 6 6 q-5 1 -6 6 q-1 -5 -6 -6 q5 -1 6 -6Z"/>
}

pub view Steam(x: Int, y: Int) {
  <path class="streak white rises" stroke-width="3" d="M{x} {y} q-6 -5 0 -10 t0 -10"/>
}

// A villager, whose feet are at (x, y).
pub view Person(x: Int, y: Int, coat: HtmlName, hair: HtmlName = "bark", skin: HtmlName = "cream") {
  <g transform="translate({x} {y})">
    <path stroke-width="3" d="M-4 0 v-8 M4 0 v-8"/>
    <path class={coat} d="M-9 -7 q0 -17 9 -17 t9 17Z"/>
    <circle class={skin} cy="-29" r="7"/>
    <path class="{hair} fine" d="M-7 -30 a7 7 0 0 1 14 0 q-8 0 -9 -3 q-1 3 -5 3Z"/>
    <Dot x={-2} y={-28} r={0.9}/>
    <Dot x={3} y={-28} r={0.9}/>
  </g>
}
