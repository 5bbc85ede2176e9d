import random
import ./grid { address, plot_at }
import ./land { Cell }

const loop_map = """
  . = = = . . . ~ .
  . = p = . . . ~ .
  P = . = = # = H =
  . = . . = . . ~ .
  . = = = = . . ~ ~
  . . . . . . = . .
  """

fn route_to(land: Land, written: Str) -> Text? {
  route = try shortest_routes(land)[plot_at(written)]
  route.map(plot => address(plot)).join(" ")
}

test "the carrier keeps to lanes, and steps off only at the end" {
  land = Land.parse(loop_map)
  expect route_to(land, "C3") == "A3 B3 C3"
  expect route_to(land, "D3") == "A3 B3 B2 B1 C1 D1 D2 D3"
}

test "arcades and bridges are walked like lanes" {
  expect route_to(Land.parse(loop_map), "I4") == "A3 B3 B2 B1 C1 D1 D2 D3 E3 F3 G3 H3 I3 I4"
}

test "a lane that isn't joined to the post office leads nowhere" {
  land = Land.parse(loop_map)
  expect route_to(land, "G6") is none and route_to(land, "H6") is none
}

test "a route doesn't wrap round the edge of the map" {
  var land = Land.parse(loop_map)
  expect route_to(land, "I2") == "A3 B3 B2 B1 C1 D1 D2 D3 E3 F3 G3 H3 I3 I2"
  land.cells[plot_at("H3")].tile = :ridge
  expect route_to(land, "I2") is none
}

test "a new lane shortens the route, and a hedge sends it the long way" {
  var land = Land.parse(loop_map)
  land.cells[plot_at("C1")].tile = :hedge
  expect route_to(land, "F3") == "A3 B3 B4 B5 C5 D5 E5 E4 E3 F3"
  land.cells[plot_at("C3")].tile = :lane
  expect route_to(land, "F3") == "A3 B3 C3 D3 E3 F3"
}

test "of equally short routes, the carrier keeps north, and then west" {
  land = Land.parse("""
    . . . . . . . . .
    . = = = . . . . .
    . = P = . . . . .
    . = = = . . . . .
    . . . . . . . . .
    . . . . . . . . .
    """)
  expect route_to(land, "B2") == "C3 C2 B2" and route_to(land, "D2") == "C3 C2 D2"
  expect route_to(land, "B4") == "C3 B3 B4" and route_to(land, "D4") == "C3 D3 D4"
}

test "round an obstacle, the carrier goes by the north side, or else by the west" {
  land = Land.parse("""
    . . . . . . . . .
    . = = = . . . . .
    . P . = . . . . .
    . = = = . . . . .
    . . . . . . . . .
    . . . . . . . . .
    """)
  expect route_to(land, "D3") == "B3 B2 C2 D2 D3"
  ring = Land.parse("""
    . = P = . . . . .
    . = . = . . . . .
    . = = = . . . . .
    . . . . . . . . .
    . . . . . . . . .
    . . . . . . . . .
    """)
  expect route_to(ring, "C3") == "C1 B1 B2 B3 C3"
}

// Between a half and all of the plots are lanes, which makes for many ties.
fn scattered_lanes(seed: u32) -> Land {
  var rng = random.new(seed)
  percent = 50 + rng.below(51)
  var cells = List<Cell>()
  for _ in 0..plot_count {
    cells.push(if rng.below(100) < percent { Cell { tile: :lane } } else { Cell {} })
  }

  Land { cells, post_office: rng.below(plot_count) }
}

// Every shortest route to every plot, found by growing them all a step at a time.
fn all_shortest_routes(land: Land) -> List<List<Plot>> {
  var all = List<List<Plot>>(), reached = Set<Plot>()
  var latest: List<List<Plot>> = [[land.post_office]]
  while not latest.is_empty() {
    for route in latest { reached.add(route[route.size - 1]) }
    var longer = List<List<Plot>>()
    for route in latest {
      from = route[route.size - 1]
      if not land.is_walkable(from) { continue }
      for side in Side.all {
        next = beside(from, side) else continue
        if not reached.has(next) { longer.push(route + [next]) }
      }
    }

    all.append(replace(edit latest, longer))
  }

  all
}

test "the last plot, in reading order, that's on just one of two tied routes is avoided" (
  seed: u32,
) {
  land = scattered_lanes(seed)
  chosen = shortest_routes(land)
  for other in all_shortest_routes(land) {
    route = chosen[other[other.size - 1]] else panic("no route was found")
    expect route.size == other.size
    apart = (route + other).filter(plot => route.has(plot) != other.has(plot))
    expect if apart.max() is some(last) { other.has(last) } else { route == other }
  }
}

// The search that the first release used, in which the order of the loops settled ties.
fn first_release_routes(land: Land) -> List<List<Plot>?> {
  var found: List<List<Plot>?> = List.filled(plot_count, none)
  found[land.post_office] = some([land.post_office])
  while take_first_shortcut(land, edit found) {}
  found
}

fn take_first_shortcut(land: Land, edit found: List<List<Plot>?>) -> Bool {
  for from in 0..plot_count {
    if not land.is_walkable(from) { continue }
    route = found[from] else continue
    for side in [Side.north, :east, :south, :west] {
      to = beside(from, side) else continue
      if found[to] is some(known) and known.size <= route.size + 1 { continue }
      found[to] = route + [to]
      return true
    }
  }

  false
}

test "every route is the one that the first release took, so saved villages don't change" (
  seed: u32,
) {
  land = scattered_lanes(seed)
  expect shortest_routes(land) == first_release_routes(land)
}
