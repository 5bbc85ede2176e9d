// Every level, as a postcard of how the player left it.
import ../desk/seal { WaxSeal }
import ../level { Level }
import ../levels
import ../map/landscape { Ground, Tiles }
import ../play

pub view Villages(on.pick: Text) {
  <ul>
    for level in levels.all key level.id {
      <li><Postcard level={level} on.pick={on.pick(level.id)}/></li>
    }
  </ul>
}

view Postcard(level: Level, on.pick) {
  live land = play.shown.game(level).land

  <button class="plain postcard" aria-current={level.id == play.level.id} on.click={on.pick()}>
    <svg viewBox="0 0 900 600" aria-hidden="true">
      <Ground land={@land}/>
      <Tiles land={@land} are_covered={false}/>
      <Tiles land={@land} are_covered={true}/>
    </svg>
    <span>{levels.heading(level)}</span>
    if play.shown.seal(level) is some(seal) { <WaxSeal seal={seal}/> }
  </button>
}
