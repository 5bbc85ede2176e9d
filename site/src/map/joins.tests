import ../grid { plot_at }

fn sample() -> Land {
  Land.parse("""
    P = . . . ~ . . .
    h = . . . ~ . e e
    . . . = = H . . e
    . . . . . . . . .
    . . = . ~ ~ . . .
    . . H . ~ ~ . . .
    """)
}

test "a lane joins the lanes, bridges and post office that it touches" {
  expect lane_sides(sample(), plot_at("B1")) == [:south, :west]
  expect lane_sides(sample(), plot_at("E3")) == [:east, :west]
  expect lanes(sample()).starts_with("M50 50 L100 50 M150 100 L150 78 Q150 50 122 50 L100 50 ")
}

test "a new stream joins the river, but only the river leaves the map" {
  var land = sample()
  land.cells[plot_at("G1")].tile = :stream
  expect water_sides(land, plot_at("G1")) == [:west]
  expect water_sides(land, plot_at("F1")) == [:north, :east, :south]
}

test "four plots of water make a lake, and a bend doesn't" {
  expect is_flooded(sample(), plot_at("E5"), :south, :east)
  expect not is_flooded(sample(), plot_at("E5"), :north, :east)
  expect not is_flooded(sample(), plot_at("F2"), :south, :east)
}

test "a house gets one footpath, and hedges run on into each other" {
  expect footpaths(sample()) == "M50 130 L50 50"
  expect runs_on(sample(), plot_at("H2"), :east) and not runs_on(sample(), plot_at("H2"), :south)
}

test "a bridge faces its lane" {
  expect is_bridge_turned(sample(), plot_at("C6"))
  expect not is_bridge_turned(sample(), plot_at("F3"))
}
