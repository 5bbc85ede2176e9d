// How tiles join their neighbours. The outlines are SVG paths, in which a plot is 100 units square.
import ../grid { Plot, Side, beside, column, plot_count, row }
import ../land { Land }

pub fn middle_x(plot: Plot) -> Int { column(plot) * 100 + 50 }
pub fn middle_y(plot: Plot) -> Int { row(plot) * 100 + 50 }

// A transform that puts a drawing on its plot.
pub fn place(plot: Plot) -> Text { "translate({middle_x(plot)} {middle_y(plot)})" }

// The point that's `distance` from a plot's middle, towards one side.
fn point(plot: Plot, side: Side, distance: Int) -> Text {
  (x, y) = (middle_x(plot), middle_y(plot))
  match side {
    :north => "{x} {y - distance}"
    :east => "{x + distance} {y}"
    :south => "{x} {y + distance}"
    :west => "{x - distance} {y}"
  }
}

// The line through one plot to each of its joined sides. A bend is rounded within `bend` units.
fn through(plot: Plot, sides: [Side], bend: Int) -> Text {
  middle = point(plot, :north, 0)
  match sides {
    [] => "M{point(plot, :west, 12)} L{point(plot, :east, 12)}"
    [a, b] => "M{point(plot, a, 50)} L{point(plot, a, bend)} Q{middle} {point(plot, b, bend)} L{point(plot, b, 50)}"
    else => sides.map(side => "M{middle} L{point(plot, side, 50)}").join(" ")
  }
}

pub fn plots_where(is_wanted: fn(Plot) -> Bool) -> List<Plot> {
  var plots = List<Plot>()
  for plot in 0..plot_count {
    if is_wanted(plot) { plots.push(plot) }
  }

  plots
}

fn lane_sides(land: Land, plot: Plot) -> List<Side> {
  Side.all.filter(side => beside(plot, side) is some(next) and land.is_walkable(next))
}

// A river runs on past the edge of the map, but a stream that the player digs there stops short.
fn water_sides(land: Land, plot: Plot) -> List<Side> {
  Side.all.filter(side => flows(land, plot, side))
}

fn flows(land: Land, plot: Plot, side: Side) -> Bool {
  if beside(plot, side) is some(next) { land.is_water(next) } else { land.ground(plot) == :river }
}

pub fn lanes(land: Land) -> Text {
  plots = plots_where(plot => land.is_walkable(plot))
  plots.map(plot => through(plot, lane_sides(land, plot), 28)).join(" ")
}

pub fn channels(land: Land) -> Text {
  plots = plots_where(plot => land.is_water(plot))
  plots.map(plot => through(plot, water_sides(land, plot), 50)).join(" ")
}

// Where water goes all round a corner, this fills it in, so that channels merge into a lake.
pub fn lakes(land: Land) -> Text {
  var squares = List<Text>()
  for plot in plots_where(plot => land.is_water(plot)) {
    for (up, dy) in [(Side.north, -50), (Side.south, 50)] {
      for (across, dx) in [(Side.west, -50), (Side.east, 50)] {
        if is_flooded(land, plot, up, across) {
          squares.push("M{point(plot, up, 0)} h{dx} v{dy} h{-dx}Z")
        }
      }
    }
  }

  squares.join(" ")
}

fn is_flooded(land: Land, plot: Plot, up: Side, across: Side) -> Bool {
  flows(land, plot, up)
    and flows(land, plot, across)
    and (beside(plot, up) is not some(above) or flows(land, above, across))
    and (beside(plot, across) is not some(next) or flows(land, next, up))
}

// Houses, and whatever the player has built, get a footpath to a lane that they touch.
pub fn footpaths(land: Land) -> Text {
  var paths = List<Text>()
  for plot in 0..plot_count {
    word = land.tile(plot) else continue
    is_visited = word == :house or (land.ground(plot) == :grass and not land.is_listed(plot))
    if is_visited
        and word.kind == :landmark
        and word != :hedge
        and lane_sides(land, plot).first() is some(side) {
      paths.push("M{point(plot, side, 20)} L{point(plot, side, 100)}")
    }
  }

  paths.join(" ")
}

// Whether a tile runs on into the same one next door, as in a hedgerow or a wood.
pub fn runs_on(land: Land, plot: Plot, side: Side) -> Bool {
  land.tile(plot) is some(:hedge | :ridge | :maize | :pine | :larch | :bush | :arcade | :arch)
    and beside(plot, side) is some(next)
    and land.tile(next) == land.tile(plot)
}

// A bridge is drawn from west to east, unless its lanes only come from the north or the south.
pub fn is_bridge_turned(land: Land, plot: Plot) -> Bool {
  sides = lane_sides(land, plot)
  land.tile(plot) == :bridge and not sides.is_empty() and sides.all(side => side is :north | :south)
}
