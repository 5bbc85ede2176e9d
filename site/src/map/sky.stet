// The showers. Each shades exactly the plots that it's raining on.
import ../grid { columns, row }
import ../weather { Shower }

pub view Sky(showers: [Shower], time: Int) {
  <g clip-path="url(#parish-sky)">
    <clipPath id="parish-sky"><rect y="-28" width="900" height="628"/></clipPath>
    for i, shower in showers key i {
      // A shower wraps round, so it's drawn three times, a map's width apart. Each copy is known by
      // its lap, which lets it slide off one edge while the next slides on at the other.
      middle_lap = shower.west_end(time).floor_div(columns)
      for lap in (middle_lap - 1)..=(middle_lap + 1) {
        <Cloud shower={shower} west_end={shower.west_end(time) - lap * columns}/>
      }
    }
  </g>
}

view Cloud(shower: Shower, west_end: Int) {
  live width = shower.length * 100
  live slant = if shower.wind == :west { 1 } else { -1 }

  <g
    class="shower from-{shower.wind.name}"
    style.translate="{west_end * 100}px {row(shower.start) * 100}px"
  >
    <rect
      class="shade"
      width={@width}
      height="100"
      rx={if shower.length == columns { 0 } else { 16 }}
    />
    <path class="rain" d={streaks(shower.length, @slant)}/>
    <path class="cloud" d={outline(shower.length)}/>
    for index in 0..shower.length {
      <path
        class="arrow"
        d="M{index * 100 + 50 - 11 * @slant} 2 h{22 * @slant} m{-7 * @slant} -6 l{7 * @slant} 6 l{-7 * @slant} 6"
      />
    }
  </g>
}

// Each plot has three puffs along the top.
fn outline(length: Int) -> Text {
  puffs = " a16 16 0 0 1 24 -11 a23 21 0 0 1 44 1 a19 17 0 0 1 32 10".repeat(length)
  "M0 2{puffs} q2 15 -16 15 H16 q-18 0 -16 -15Z"
}

// The streaks start at different heights, so that their dashes don't line up.
fn streaks(length: Int, slant: Int) -> Text {
  var path = ""
  for index in 0..length * 5 {
    top = index * 7 % 17
    path.add("M{index * 20 + 10 - 7 * slant} {top} l{14 * slant} {96 - top} ")
  }

  path
}
