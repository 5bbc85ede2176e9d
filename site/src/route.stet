// The carrier's route, which is the shortest that the lanes allow.
import ./grid { Plot, Side, are_adjacent, beside, plot_count }
import ./land { Land }

// A route leaves the post office, goes one plot at a time, and keeps to lanes until its last step.
pub spec fn is_route(land: Land, route: [Plot], goal: Plot) -> Bool {
  route.size > 0
    and route[0] == land.post_office
    and route[route.size - 1] == goal
    and every i in 1..route.size { can_step(land, route[i - 1], route[i]) }
}

spec fn can_step(land: Land, from: Plot, to: Plot) -> Bool {
  land.is_walkable(from) and are_adjacent(from, to)
}

// The shortest route to each plot, or none where the lanes don't lead. Whenever one more step
// makes a better route to a plot, that replaces the old one, until no step does.
pub fn shortest_routes(land: Land) -> List<List<Plot>?> {
  claim are_routes(land, result)
  claim every from: Plot {
    every side: Side { shortcut(land, result, from, side) is none }
  }

  var found: List<List<Plot>?> = List.filled(plot_count, none)
  found[land.post_office] = some([land.post_office])
  while find_shortcut(land, found) is some((from, to)) {
    invariant are_routes(land, found)

    route = found[from] else panic("a shortcut starts from a route")
    found[to] = route + [to]
  }

  found
}

spec fn are_routes(land: Land, found: [List<Plot>?]) -> Bool {
  found.size == plot_count and found[land.post_office]?.size == 1 and every plot: Plot {
    if found[plot] is some(route) { is_route(land, route, plot) }
  }
}

fn find_shortcut(land: Land, found: [List<Plot>?]) -> (Plot, Plot)? {
  require found.size == plot_count

  for from in 0..plot_count {
    for side in Side.all {
      if shortcut(land, found, from, side) is some(to) { return (from, to) }
    }
  }

  none
}

// The plot on that side, if stepping there makes a better route than any that's been found.
fn shortcut(land: Land, found: [List<Plot>?], from: Plot, side: Side) -> Plot? {
  require found.size == plot_count

  if found[from] is not some(route) or not land.is_walkable(from) { return none }
  to = try beside(from, side)
  if found[to] is some(known) and known.size <= route.size + 1 { none } else { to }
}

// If there's any route to a plot then one is found, and it's no longer than that one.
pub proof fn none_is_shorter(land: Land, other: [Plot], goal: Plot) {
  require is_route(land, other, goal)
  claim shortest_routes(land)[goal] is some(route) and route.size <= other.size

  if other.size > 1 {
    none_is_shorter(land, other[..other.size - 1], other[other.size - 2])
  }
}
