// Showers drift along their rows, one plot for each step that the carrier takes. What leaves the
// map on one side comes back on the other.
import ./grid { Plot, column, columns, row }
import ./words { Wind }

// At the start, a shower covers `length` plots, going east from `start`.
pub data Shower { start: Plot, length: Int, wind: Wind } where 1 <= length <= columns

// The column of the shower's west end, counted as if the map had no edges.
pub fn Shower.west_end(self, time: Int) -> Int {
  column(@start) + (if @wind == :west { time } else { -time })
}

pub fn Shower.covers(self, plot: Plot, time: Int) -> Bool {
  row(plot) == row(@start) and (column(plot) - @west_end(time)).floor_mod(columns) < @length
}

// The wind that's driving rain on to a plot, or none if it's dry there.
pub fn rain_on(showers: [Shower], plot: Plot, time: Int) -> Wind? {
  showers.first_where(shower => shower.covers(plot, time))?.wind
}
