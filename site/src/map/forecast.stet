// The preview on the map: the route, where the letter will be soaked, and what will be built.
import ../art/tile { Vignette }
import ../delivery { Delivery }
import ../grid { address, row }
import ../weather { Shower }
import ../wording { capitals, lost_character }
import ../words { Word }
import ./joins { middle_x, middle_y, place }

pub view Trail(delivery: Delivery) { <polyline class="trail" points={points(delivery)}/> }

// The trail runs under the tiles and the carrier, and so under the clouds too. This draws it again
// on top, along the strips of sky that the clouds drift in.
pub view TrailOverClouds(delivery: Delivery, showers: [Shower]) {
  <clipPath id="cloud-strips">
    for i, shower in showers key i {
      <rect y={row(shower.start) * 100 - 26} width="900" height="46"/>
    }
  </clipPath>
  <polyline class="trail-over-clouds" points={points(delivery)} clip-path="url(#cloud-strips)"/>
}

fn points(delivery: Delivery) -> Text {
  delivery.stops.map(stop => "{middle_x(stop.plot)},{middle_y(stop.plot)}").join(" ")
}

pub view Forecast(delivery: Delivery) {
  <g class="forecast" transform={place(delivery.goal())}>
    <rect class="paper" x="-48" y="-48" width="96" height="96" rx="12"/>
    <g class="drawing" transform="translate(0 -2) scale(.8)">
      <Vignette word={delivery.arrives()}/>
    </g>
    <g transform="translate(0 42)"><WordTag word={delivery.arrives()}/></g>
  </g>
  for step, stop in delivery.stops key step {
    if stop.soaking is some(wind) {
      // On the last plot, the drop moves aside for the picture of what will be built.
      shift = if step == delivery.steps() { -38 } else { 0 }
      <g
        class="drop from-{wind.name}"
        data-plot={address(stop.plot)}
        transform="{place(stop.plot)} translate({shift} {shift / 2})"
      >
        if delivery.loss_at(step) is some(loss) {
          <path d="M0 -29 q17 20 17 30 a17 17 0 0 1 -34 0 q0 -10 17 -30Z"/>
          <text y="8">{lost_character(loss)}</text>
        } else {
          <path d="M0 -13 q8 9 8 14 a8 8 0 0 1 -16 0 q0 -5 8 -14Z"/>
        }
      </g>
    }
  }
}

pub view WordTag(word: Word) {
  live width = word.name.size * 12 + 14

  <g class="word-tag">
    <rect x={-@width / 2} y="-13" width={@width} height="25" rx="4"/>
    <text y="5.5">{capitals(word)}</text>
  </g>
}
