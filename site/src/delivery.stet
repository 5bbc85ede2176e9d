// What happens to a letter on its way to the builder.
import ./grid { Plot }
import ./land { Land, is_redecorated }
import ./weather { Shower, rain_on }
import ./words { Wind, Word, lacks_letter }

// One plot of the walk. `word` is what the letter says after any soaking there.
pub data Stop { plot: Plot, soaking: Wind?, word: Word }

// The first stop is the post office, and the builder waits at the last.
pub data Delivery { stops: List<Stop> } where stops.size > 0

// On the walk's step number `step`, the word `from` loses its character at `position`.
pub data Loss { step: Size, plot: Plot, wind: Wind, from: Word, position: Size }

pub fn Delivery.sent(self) -> Word { @stops[0].word }
pub fn Delivery.arrives(self) -> Word { @stops[@steps()].word }
pub fn Delivery.goal(self) -> Plot { @stops[@steps()].plot }
pub fn Delivery.steps(self) -> Size { @stops.size - 1 }

pub fn Delivery.loss_at(self, step: Size) -> Loss? {
  require step < @stops.size

  if step == 0 { return none }
  from = @stops[step - 1].word
  wind = try @stops[step].soaking
  Loss { step, plot: @stops[step].plot, wind, from, position: (try from.smudge(wind)).position }
}

pub fn Delivery.losses(self) -> List<Loss> {
  var losses = List<Loss>()
  for step in 0..@stops.size {
    if @loss_at(step) is some(loss) { losses.push(loss) }
  }

  losses
}

// Walks a route with a letter, setting out at `time`.
pub fn walk(land: Land, showers: [Shower], time: Int, route: [Plot], sent: Word) -> Delivery {
  require route.size > 0
  claim result.stops.size == route.size and result.sent() == sent
  claim result.stops[0] == Stop { plot: route[0], soaking: none, word: sent }
  claim result.steps() == route.size - 1 and result.arrives() == result.stops[route.size - 1].word
  claim every step, stop in result.stops { stop.plot == route[step] }
  claim every step in 1..route.size {
    follows(land, showers, time + step, result.stops[step - 1].word, result.stops[step])
  }

  // Mail that keeps under cover arrives as it was written, whatever the weather.
  claim if route.all(plot => land.is_covered(plot)) { result.arrives() == sent }

  // No step adds a letter, swaps one, or takes two.
  claim every step in 1..route.size {
    is_at_most_one_short(result.stops[step - 1].word, result.stops[step].word)
  }

  var stops: List<Stop> = [Stop { plot: route[0], soaking: none, word: sent }]
  var word = sent
  for step in 1..route.size {
    invariant word == stops[step - 1].word
    invariant every past in 1..step {
      follows(land, showers, time + past, stops[past - 1].word, stops[past])
    }

    plot = route[step]
    soaking = if land.is_covered(plot) { none } else { rain_on(showers, plot, time + step) }
    if soaking is some(wind) { word = word.soaked(wind) }
    stops.push(Stop { plot, soaking, word })
  }

  Delivery { stops }
}

spec fn is_at_most_one_short(before: Word, after: Word) -> Bool {
  after == before or any position in 0..before.name.size { lacks_letter(before, after, position) }
}

// A letter is soaked once on each open plot where it's raining as the carrier gets there, and
// nothing else changes it.
spec fn follows(land: Land, showers: [Shower], time: Int, before: Word, stop: Stop) -> Bool {
  if not land.is_covered(stop.plot) and rain_on(showers, stop.plot, time) is some(wind) {
    stop.soaking == wind and stop.word == before.soaked(wind)
  } else {
    stop.soaking is none and stop.word == before
  }
}

pub proof fn scenery_changes_no_walk(
  before: Land,
  plot: Plot,
  after: Land,
  showers: [Shower],
  time: Int,
  route: [Plot],
  sent: Word,
) {
  require is_redecorated(before, plot, after) and route.size > 0
  claim if walk(before, showers, time, route, sent) returns first
      and walk(after, showers, time, route, sent) returns second {
    first == second
  }

  if walk(before, showers, time, route, sent) returns first
      and walk(after, showers, time, route, sent) returns second {
    prove every step in 0..route.size { first.stops[step] == second.stops[step] }
  }
}
