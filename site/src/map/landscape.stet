// The village as it stands: the ground, and the tiles on it.
import ../art/buildings { BridgeFromAbove, PostOffice }
import ../art/plants { HedgeGoingSouth }
import ../art/tile { Tile }
import ../grid { Plot, address, column_letter, columns, plot_count, rows }
import ../land { Land }
import ../words { Word }
import ./joins { place, plots_where }

// The map is 900 by 600, with a margin for its letters and numbers.
pub const view_box = "-24 -28 936 640"

pub view Ground(land: Land) {
  <clipPath id="parish"><rect width="900" height="600" rx="14"/></clipPath>
  <g clip-path="url(#parish)">
    for plot in 0..plot_count { <Grass plot={plot}/> }
    <Water land={land}/>
    <path class="footpaths" d={joins.footpaths(land)}/>
    <path class="verges" d={joins.lanes(land)}/>
    <path class="lanes" d={joins.lanes(land)}/>
  </g>
  <rect class="border" width="900" height="600" rx="14"/>
  <g class="axes">
    for index in 0..columns {
      <text x={index * 100 + 50} y="-9">{column_letter(index)}</text>
    }
    for index in 0..rows { <text x="-13" y={index * 100 + 55}>"{index + 1}"</text> }
  </g>
}

// The tufts are scattered by the plot's number, so that they look random and never move.
view Grass(plot: Plot) {
  live x = plot * 37 % 70 - 38
  live y = plot * 53 % 64 - 24

  <g transform={place(plot)}>
    <rect class="grass" class.mown={plot % 2 == 0} x="-50" y="-50" width="101" height="101"/>
    <path class="tuft" d="M{@x} {@y} l-3 -6 m6 6 v-8 m3 8 l3 -6 M{-@y} {@x} l-2 -5 m5 5 l2 -5"/>
    if plot % 5 == 1 {
      <path class="daisies" d="M{-@x} {-@y} h.1 m8 5 h.1 m-11 4 h.1"/>
    }
  </g>
}

view Water(land: Land) {
  live channels = joins.channels(land)

  // The water widens round anything that stands in it.
  live pools =
    plots_where(plot => land.is_water(plot) and land.tile(plot) is some(word) and word != :bridge)

  <path class="banks" d={@channels}/>
  for plot in @pools { <circle class="pool-bank" r="48" transform={place(plot)}/> }
  <path class="channels" d={@channels}/>
  <path class="lakes" d={joins.lakes(land)}/>
  for plot in @pools { <circle class="pool" r="44" transform={place(plot)}/> }
  for plot in plots_where(plot => land.is_water(plot)) {
    <g transform={place(plot)}>
      if land.tile(plot) is none {
        <path class="ripple" d="M{plot % 3 * 6 - 20} {plot % 4 * 6 - 10} q5 -5 10 0 t10 0 t10 0"/>
      } else if land.tile(plot)?.kind == :landmark {
        <ellipse class="islet" cy="20" rx="40" ry="20"/>
      }
    </g>
  }
}

// Covered ways are drawn apart from the rest, so that the carrier can walk under their roofs.
pub view Tiles(land: Land, are_covered: Bool) {
  <g class="drawing">
    for plot in 0..plot_count {
      if plot == land.post_office {
        if not are_covered { <g transform={place(plot)}><PostOffice/></g> }
      } else if land.tile(plot) is some(word) and land.is_covered(plot) == are_covered {
        <JoinedTile key={word} land={land} plot={plot} word={word}/>
      }
    }
  </g>
}

view JoinedTile(land: Land, plot: Plot, word: Word) {
  <g class="tile" data-plot={address(plot)} data-word={word.name} transform={place(plot)}>
    if joins.runs_on(land, plot, :east) {
      <g transform="translate(50 -4) scale(.78)"><Tile word={word}/></g>
    }
    <g class="sprouts">
      if joins.is_bridge_turned(land, plot) { <BridgeFromAbove/> } else { <Tile word={word}/> }
    </g>
    if joins.runs_on(land, plot, :south) {
      if word == :hedge {
        <HedgeGoingSouth/>
      } else {
        <g transform="translate(0 50) scale(.78)"><Tile word={word}/></g>
      }
    }
  </g>
}
