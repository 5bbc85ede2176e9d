// Showers drift along their rows, one plot for each step that the carrier takes. What leaves the
// map on one side comes back on the other.
import ./grid { Plot, column, columns, row }
import ./words { Wind }

// At the start, a shower covers `length` plots, going east from `start`.
pub data Shower { start: Plot, length: Int, wind: Wind } where 1 <= length <= columns

// The column of the shower's west end, counted as if the map had no edges.
pub fn Shower.west_end(self, time: Int) -> Int {
  column(@start) + (if @wind == :west { time } else { -time })
}

pub fn Shower.covers(self, plot: Plot, time: Int) -> Bool {
  row(plot) == row(@start) and (column(plot) - @west_end(time)).floor_mod(columns) < @length
}

// These two fix where a shower is at every moment. It starts on its own plots, and each step moves
// it one plot downwind, or from the edge of the map to the other end of its row.
pub proof fn starts_in_place(shower: Shower, plot: Plot) {
  claim shower.covers(plot, 0)
    == (plot / columns == shower.start / columns
      and (0 <= plot - shower.start < shower.length
        or plot + columns - shower.start < shower.length))
}

pub proof fn drifts_one_plot(shower: Shower, plot: Plot, time: Size) {
  claim shower.covers(downwind(plot, shower.wind), time + 1) == shower.covers(plot, time)
}

pub proof fn repeats_after_a_lap(shower: Shower, plot: Plot, time: Size) {
  claim shower.covers(plot, time + columns) == shower.covers(plot, time)
}

spec fn downwind(plot: Plot, wind: Wind) -> Plot {
  match wind {
    :west => if plot % columns == columns - 1 { plot + 1 - columns } else { plot + 1 }
    :east => if plot % columns == 0 { plot - 1 + columns } else { plot - 1 }
  }
}

// The wind that's driving rain on to a plot, or none if it's dry there.
pub fn rain_on(showers: [Shower], plot: Plot, time: Int) -> Wind? {
  claim (result is none) == every shower in showers { not shower.covers(plot, time) }
  claim if result is some(wind) {
    any shower in showers { shower.covers(plot, time) and shower.wind == wind }
  }

  showers.first_where(shower => shower.covers(plot, time))?.wind
}
