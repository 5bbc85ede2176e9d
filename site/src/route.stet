// The carrier's route, which is the shortest that the lanes allow. Of routes that are equally
// short, it's the one with the lowest toll, which keeps north where it can, and then west.
import ./grid { Plot, Side, are_adjacent, beside, plot_count }
import ./land { Land, is_redecorated }

// All that the search is told of a land, so nothing else, such as scenery, can change a route.
pub data Ways { post_office: Plot, walkable: List<Bool> } where walkable.size == plot_count

pub fn ways_of(land: Land) -> Ways {
  claim result.post_office == land.post_office
  claim every plot: Plot { result.walkable[plot] == land.is_walkable(plot) }

  Ways {
    post_office: land.post_office,
    walkable: List.filled_by(plot_count, plot => land.is_walkable(plot)),
  }
}

// A route leaves the post office, goes one plot at a time, and keeps to lanes until its last step.
pub spec fn is_route(ways: Ways, route: [Plot], goal: Plot) -> Bool {
  route.size > 0
    and route[0] == ways.post_office
    and route[route.size - 1] == goal
    and every i in 1..route.size { can_step(ways, route[i - 1], route[i]) }
}

spec fn can_step(ways: Ways, from: Plot, to: Plot) -> Bool {
  ways.walkable[from] and are_adjacent(from, to)
}

// Each plot costs twice the one before it, and so more than all those before it together. Saved
// villages are replayed by this, so it mustn't change.
fn toll_at(plot: Plot) -> Int {
  claim result == 1 << plot

  1 << plot
}

spec fn toll(route: [Plot]) -> Int { route.sum(toll_at) }

// The best route to each plot, or none where the lanes don't lead.
pub fn shortest_routes(land: Land) -> List<List<Plot>?> {
  claim are_routes(ways_of(land), result)
  claim every from: Plot { is_settled(ways_of(land), result, from) }

  search(ways_of(land))
}

// Whenever one more step makes a better route to a plot, that replaces the old one, until no step
// does.
fn search(ways: Ways) -> List<List<Plot>?> {
  claim are_routes(ways, result)
  claim every from: Plot { is_settled(ways, result, from) }

  var found: List<List<Plot>?> = List.filled(plot_count, none)
  var tolls = List.filled(plot_count, 0)
  found[ways.post_office] = some([ways.post_office])
  tolls[ways.post_office] = toll_at(ways.post_office)
  var start: Plot = 0
  while find_shortcut(ways, found, tolls, start) is some((from, to)) {
    invariant are_routes(ways, found) and are_tolls(found, tolls)
    invariant every earlier in 0..start { is_settled(ways, found, earlier) }

    route = found[from] else panic("a shortcut starts from a route")
    prove toll(route + [to]) == toll(route) + toll_at(to)
    found[to] = route + [to]
    tolls[to] = tolls[from] + toll_at(to)
    start = min(from, to)
  }

  found
}

spec fn are_routes(ways: Ways, found: [List<Plot>?]) -> Bool {
  found.size == plot_count and found[ways.post_office]?.size == 1 and every plot: Plot {
    if found[plot] is some(route) { is_route(ways, route, plot) }
  }
}

spec fn are_tolls(found: [List<Plot>?], tolls: [Int]) -> Bool {
  found.size == plot_count and tolls.size == plot_count and every plot: Plot {
    if found[plot] is some(route) { tolls[plot] == toll(route) }
  }
}

// No step from this plot makes a better route than the one that's been found.
spec fn is_settled(ways: Ways, found: [List<Plot>?], from: Plot) -> Bool {
  found.size == plot_count
    and if ways.walkable[from] and found[from] is some(route) {
      every side: Side {
        if beside(from, side) is some(to) {
          found[to] is some(known) and not is_shortcut(route, to, known)
        }
      }
    }
}

spec fn is_shortcut(route: [Plot], to: Plot, known: [Plot]) -> Bool {
  route.size + 1 < known.size
    or (route.size + 1 == known.size and toll(route) + toll_at(to) < toll(known))
}

spec fn is_as_good(route: [Plot], other: [Plot]) -> Bool {
  route.size < other.size or (route.size == other.size and toll(route) <= toll(other))
}

// A step that makes a better route than any that's been found. None leaves a plot before `start`.
fn find_shortcut(ways: Ways, found: [List<Plot>?], tolls: [Int], start: Plot) -> (Plot, Plot)? {
  proved require are_tolls(found, tolls)
  claim every plot in start..(result?.0 else plot_count) { is_settled(ways, found, plot) }
  claim if result is some((from, to)) {
    start <= from
      and can_step(ways, from, to)
      and found[from] is some(route)
      and if found[to] is some(known) { is_shortcut(route, to, known) }
  }

  for from in start..plot_count {
    invariant every plot in start..from { is_settled(ways, found, plot) }

    route = found[from] else continue
    if not ways.walkable[from] { continue }
    for side in Side.all {
      to = beside(from, side) else continue
      known = found[to] else return (from, to)
      if route.size + 1 < known.size { return (from, to) }
      if route.size + 1 == known.size and tolls[from] + toll_at(to) < tolls[to] {
        return (from, to)
      }
    }
  }

  none
}

// If there's any route to a plot then one is found. It's no longer than that one, and if it's just
// as long then its toll is no higher.
pub proof fn none_is_better(land: Land, other: [Plot], goal: Plot) {
  require is_route(ways_of(land), other, goal)
  claim shortest_routes(land)[goal] is some(route) and is_as_good(route, other)

  if other.size > 1 {
    (before, from) = (other[..other.size - 1], other[other.size - 2])
    none_is_better(land, before, from)

    // The last step is one of those that the search has tried.
    prove any side: Side { beside(from, side) == goal }
  }
}

pub proof fn scenery_changes_no_route(before: Land, plot: Plot, after: Land) {
  require is_redecorated(before, plot, after)
  claim shortest_routes(after) == shortest_routes(before)

  prove ways_of(after).walkable == ways_of(before).walkable
}
