import ./levels
import ./map/landscape { Ground, Tiles, view_box }
import ./map/sky { Sky }

view Page() {
  <main>
    for level in levels.all key level.id {
      <svg class="landscape" viewBox={view_box} role="img" aria-label={level.title}>
        <Ground land={level.land}/>
        <Tiles land={level.land} are_covered={false}/>
        <Tiles land={level.land} are_covered={true}/>
        <Sky showers={level.showers} time={0}/>
      </svg>
    }
  </main>
}
