// The wishes that haven't been met yet, pegged out on their plots as blueprints.
import ../art/tile { Tile }
import ../grid { address }
import ../land { Land }
import ../level { Wish }
import ../wording { capitals }
import ./joins { place }

pub view Plans(wishes: [Wish], land: Land) {
  for wish in wishes key wish.plot {
    if not wish.is_met(land) {
      // If something else stands on the plot, the blueprint shrinks into a corner to let it show.
      is_taken = land.tile(wish.plot) is not none
      <g class="plan" data-plot={address(wish.plot)} transform={place(wish.plot)}>
        <g transform={if is_taken { "translate(30 26) scale(.5)" } else { "scale(1)" }}>
          <rect class="sheet" x="-41" y="-38" width="82" height="82" rx="3"/>
          <g class="drawing blueprint" transform="scale(.62)"><Tile word={wish.word}/></g>
          <text y="38">{capitals(wish.word)}</text>
          <circle class="tack" cy="-37" r="4"/>
        </g>
      </g>
    }
  }
}
