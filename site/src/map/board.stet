// The map that's played on. Its pictures are stacked, so that falling rain doesn't repaint the
// land.
import ../design { Design }
import ../game { suits_ground }
import ../grid { Plot, Side, address, beside, plot_count }
import ../land { Land }
import ../play
import ../route
import ../words { Word }
import ./forecast { Forecast, Trail, TrailOverClouds }
import ./landscape { Ground, Tiles, view_box }
import ./plans { Plans }
import ./sky { Sky }
import ./walkers { CarriedWord, Walkers }

pub view Board() {
  live land = play.game.land
  live routes = route.shortest_routes(@land)

  // A blueprint makes way for the preview, and then for the builder.
  live wishes = play.level.wishes.filter(wish => wish.plot != play.delivery?.goal())

  <div class="board" key={play.level.id}>
    <svg class="landscape" viewBox={view_box} aria-hidden="true">
      <Ground land={@land}/>
      if play.delivery is some(delivery) { <Trail delivery={delivery}/> }
      <Tiles land={@land} are_covered={false}/>
    </svg>
    <svg class="landscape" viewBox={view_box} aria-hidden="true">
      if play.trip is some(trip) { <Walkers trip={trip}/> }
      <Tiles land={@land} are_covered={true}/>
      <Sky showers={play.game.showers} time={play.time}/>
      if play.delivery is some(delivery) {
        <TrailOverClouds delivery={delivery} showers={play.game.showers}/>
      }
      <Plans wishes={@wishes} land={@land}/>
      if play.trip is some(trip) {
        <CarriedWord trip={trip}/>
      } else if play.delivery is some(delivery) {
        <Forecast delivery={delivery}/>
      }
    </svg>
    <div class="plots" role="group" aria-label="Plots">
      for plot in 0..plot_count {
        <PlotToAddress land={@land} plot={plot} is_in_reach={@routes[plot] is not none}/>
      }
    </div>
  </div>
}

view PlotToAddress(land: Land, plot: Plot, is_in_reach: Bool) {
  live is_vacant = land.tile(plot) is none and play.level.wish_at(plot) is none
  live is_pegged = is_in_reach
    and @is_vacant
    and suits_ground(land, play.word, plot)
    and not play.is_busy
    and not play.is_finished

  <PlotButton
    land={land}
    plot={plot}
    is_tab_stop={plot == (play.address else land.post_office)}
    aria-pressed={play.address == plot}
    class.pegged={@is_pegged}
    class.refused={play.address == plot and play.preview is some(:refused(_))}
    on.click={play.aim(plot)}
    on.step={play.aim(value)}
  />
}

// The map in the workshop. Here the arrow keys only move, since a press changes the plot.
pub view DraftBoard(design: Design, on.press: Plot) {
  var cursor = design.post_office
  live land = design.land()

  <div class="board">
    <svg class="landscape" viewBox={view_box} aria-hidden="true">
      <Ground land={@land}/>
      <Tiles land={@land} are_covered={false}/>
    </svg>
    <svg class="landscape" viewBox={view_box} aria-hidden="true">
      <Tiles land={@land} are_covered={true}/>
      <Sky showers={design.showers} time={0}/>
      <Plans wishes={design.wishes} land={@land}/>
    </svg>
    <div class="plots" role="group" aria-label="Plots">
      for plot in 0..plot_count {
        <PlotButton
          land={@land}
          plot={plot}
          blueprint={design.wishes.first_where(wish => wish.plot == plot)?.word}
          is_tab_stop={plot == @cursor}
          on.focus={@cursor = plot}
          on.click={on.press(plot)}
        />
      }
    </div>
  </div>
}

// Tab stops at one plot of the map. An arrow key moves the focus to the next, and tells `on.step`.
view PlotButton(
  land: Land,
  plot: Plot,
  blueprint: Word? = none,
  is_tab_stop: Bool,
  on.step: Plot,
  ...button,
) {
  fn step(side: Side) {
    next = beside(plot, side) else return
    on.step(next)
    Window.focus(plot_id(next))
  }

  plan = blueprint.map(word => ", blueprint for {word.name}") else ""
  <button
    class="plain"
    id={plot_id(plot)}
    aria-label="{address(plot)}, {contents(land, plot)}{plan}"
    tabindex={if is_tab_stop { 0 } else { -1 }}
    on.keydown.up.prevent={step(:north)}
    on.keydown.right.prevent={step(:east)}
    on.keydown.down.prevent={step(:south)}
    on.keydown.left.prevent={step(:west)}
    ...
  ></button>
}

fn plot_id(plot: Plot) -> HtmlName { "plot-{address(plot)}" }

fn contents(land: Land, plot: Plot) -> Str {
  if plot == land.post_office { return "post office" }
  land.tile(plot)?.name else land.ground(plot).name
}
