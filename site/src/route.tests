import ./grid { address, plot_at }

const loop_map = """
  . = = = . . . ~ .
  . = p = . . . ~ .
  P = . = = # = H =
  . = . . = . . ~ .
  . = = = = . . ~ ~
  . . . . . . = . .
  """

fn route_to(land: Land, written: Str) -> Text? {
  route = try shortest_routes(land)[plot_at(written)]
  route.map(plot => address(plot)).join(" ")
}

test "the carrier keeps to lanes, and steps off only at the end" {
  land = Land.parse(loop_map)
  expect route_to(land, "C3") == "A3 B3 C3"
  expect route_to(land, "D3") == "A3 B3 B2 B1 C1 D1 D2 D3"
}

test "arcades and bridges are walked like lanes" {
  expect route_to(Land.parse(loop_map), "I4") == "A3 B3 B2 B1 C1 D1 D2 D3 E3 F3 G3 H3 I3 I4"
}

test "a lane that isn't joined to the post office leads nowhere" {
  land = Land.parse(loop_map)
  expect route_to(land, "G6") is none and route_to(land, "H6") is none
}

test "a route doesn't wrap round the edge of the map" {
  var land = Land.parse(loop_map)
  expect route_to(land, "I2") == "A3 B3 B2 B1 C1 D1 D2 D3 E3 F3 G3 H3 I3 I2"
  land.cells[plot_at("H3")].tile = :ridge
  expect route_to(land, "I2") is none
}

test "a new lane shortens the route, and a hedge sends it the long way" {
  var land = Land.parse(loop_map)
  land.cells[plot_at("C1")].tile = :hedge
  expect route_to(land, "F3") == "A3 B3 B4 B5 C5 D5 E5 E4 E3 F3"
  land.cells[plot_at("C3")].tile = :lane
  expect route_to(land, "F3") == "A3 B3 C3 D3 E3 F3"
}
