// The plots of the map, which are numbered along each row from the north-west corner.

pub const columns = 9
pub const rows = 6
pub const plot_count = columns * rows

pub type Plot = Int where 0 <= it < plot_count
pub type Side = north | east | south | west

pub fn column(plot: Plot) -> Int { plot % columns }
pub fn row(plot: Plot) -> Int { plot / columns }

// Whether two plots share a side. Touching at a corner doesn't count.
pub fn are_adjacent(a: Plot, b: Plot) -> Bool {
  claim result == ((a - b).abs() == columns or ((a - b).abs() == 1 and a / columns == b / columns))

  (column(a) - column(b)).abs() + (row(a) - row(b)).abs() == 1
}

// The next plot on that side, or none at the edge of the map.
pub fn beside(plot: Plot, side: Side) -> Plot? {
  match side {
    :north if row(plot) > 0 => plot - columns
    :east if column(plot) < columns - 1 => plot + 1
    :south if row(plot) < rows - 1 => plot + columns
    :west if column(plot) > 0 => plot - 1
    else => none
  }
}

// A plot's address, such as "C4", has a letter for its column and a number for its row.
pub fn address(plot: Plot) -> Text { "{column_letter(column(plot))}{row(plot) + 1}" }

pub fn column_letter(index: Int) -> Text { "{Char(u8(65 + index))}" }

// For addresses that are written in the source, so a wrong one is a bug.
pub fn plot_at(written: Str) -> Plot {
  for plot in 0..plot_count {
    if address(plot) == written { return plot }
  }

  panic("no plot has this address")
}

expect address(0) == "A1" and address(11) == "C2" and address(53) == "I6"
expect plot_at("C2") == 11

test "a plot's sides lead to just the plots that are adjacent to it" {
  for a in 0..plot_count {
    for b in 0..plot_count {
      expect are_adjacent(a, b) == Side.all.any(side => beside(a, side) == b)
    }
  }
}
