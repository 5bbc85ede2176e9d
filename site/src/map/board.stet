// The map that's played on. Its pictures are stacked, so that falling rain doesn't repaint the
// land.
import ../grid { Plot, Side, address, beside, plot_count }
import ../land { Land }
import ../play
import ./forecast { Forecast, Trail }
import ./landscape { Ground, Tiles, view_box }
import ./plans { Plans }
import ./sky { Sky }
import ./walkers { CarriedWord, Walkers }

pub view Board() {
  live land = play.game.land

  <div class="board" key={play.level.id}>
    <svg class="landscape" viewBox={view_box} aria-hidden="true">
      <Ground land={@land}/>
      if play.delivery is some(delivery) { <Trail delivery={delivery}/> }
      <Tiles land={@land} are_covered={false}/>
    </svg>
    <svg class="landscape" viewBox={view_box} aria-hidden="true">
      <Plans wishes={play.level.wishes} land={@land}/>
      if play.trip is some(trip) { <Walkers trip={trip}/> }
      <Tiles land={@land} are_covered={true}/>
      <Sky showers={play.game.showers} time={play.time}/>
      if play.trip is some(trip) {
        <CarriedWord trip={trip}/>
      } else if play.delivery is some(delivery) {
        <Forecast delivery={delivery}/>
      }
    </svg>
    <div class="plots" role="group" aria-label="Plots">
      for plot in 0..plot_count { <PlotButton land={@land} plot={plot}/> }
    </div>
  </div>
}

view PlotButton(land: Land, plot: Plot) {
  <button
    class="plain"
    id="plot-{address(plot)}"
    aria-label="{address(plot)}, {contents(land, plot)}"
    aria-pressed={play.address == plot}
    class.refused={play.address == plot and play.preview is some(:refused(_))}
    tabindex={if plot == (play.address else land.post_office) { 0 } else { -1 }}
    on.click={play.aim(plot)}
    on.keydown.up.prevent={step(plot, :north)}
    on.keydown.right.prevent={step(plot, :east)}
    on.keydown.down.prevent={step(plot, :south)}
    on.keydown.left.prevent={step(plot, :west)}
  ></button>
}

fn step(from: Plot, side: Side) {
  next = beside(from, side) else return
  play.aim(next)
  Window.focus("plot-{address(next)}")
}

fn contents(land: Land, plot: Plot) -> Str {
  if plot == land.post_office { return "post office" }
  land.tile(plot)?.name else land.ground(plot).name
}
