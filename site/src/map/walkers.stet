// The carrier on a trip, and the builder who's waiting for the letter.
import ../art/creatures
import ../grid { address }
import ../trip { Trip }
import ../wording { lost_character }
import ./forecast { WordTag }
import ./joins { middle_x, middle_y, place }

pub view Walkers(trip: Trip) {
  <g
    class="drawing"
    class.building={trip.has_arrived()}
    transform="{place(trip.delivery.goal())} translate(30 16)"
  >
    <creatures.Builder/>
  </g>
  <g
    class="carrier"
    data-plot={address(trip.plot())}
    style.translate="{middle_x(trip.plot())}px {middle_y(trip.plot())}px"
  >
    <g class="drawing" class.walking={trip.heading > trip.reached}>
      <g transform="translate(0 12) scale(1.1)"><creatures.Carrier/></g>
    </g>
  </g>
}

// The word travels above the clouds, where it can always be read, and drops the letters it loses.
pub view CarriedWord(trip: Trip) {
  <g class="carrier" style.translate="{middle_x(trip.plot())}px {middle_y(trip.plot()) - 56}px">
    <WordTag word={trip.word()}/>
  </g>
  for loss in trip.delivery.losses() key loss.step {
    if loss.step <= trip.reached {
      <g transform={place(loss.plot)}>
        <text class="washed from-{loss.wind.name}" x="-30" y="38">{lost_character(loss)}</text>
      </g>
    }
  }
}
