// Every level, as a postcard of how the player left it.
import icons { Icon }
import ../design { Design }
import ../desk/seal { WaxSeal }
import ../level { Level }
import ../levels
import ../making
import ../map/landscape { Ground, Tiles }
import ../play
import ../progress { max_kept }
import ../wording

pub view Villages(on.leave) {
  var is_refused = false

  fn open(id: Str) {
    play.open(id)
    on.leave()
  }

  fn make(title: Str, start: Design) {
    if making.make(title, start) { on.leave() } else { @is_refused = true }
  }

  <div class="making">
    <button class="primary" on.click={make("", design.blank())}>
      <Icon name={icons.plus}/>"Make a village"
    </button>
    if @is_refused { <p role="alert">{wording.no_room}</p> }
  </div>
  <ul>
    for level in levels.all key level.id {
      <li><Postcard level={level} name={levels.heading(level)} on.pick={open(level.id)}/></li>
    }
  </ul>
  if not play.shown.kept.is_empty() {
    <h3>"Made and received " <small>"{play.shown.kept.size} of {max_kept}"</small></h3>
    <ul class="kept">
      for id, village in play.shown.kept {
        <li>
          <Postcard level={village.level(id)} name={wording.name(village)} on.pick={open(id)}/>
        </li>
      }
    </ul>
  }
}

view Postcard(level: Level, name: Str, on.pick) {
  live land = play.shown.game(level).land
  live is_current = level.id == if play.is_making { play.shown.level_id } else { play.level.id }

  <button class="plain postcard" aria-current={@is_current} on.click={on.pick()}>
    <svg viewBox="0 0 900 600" aria-hidden="true">
      <Ground land={@land}/>
      <Tiles land={@land} are_covered={false}/>
      <Tiles land={@land} are_covered={true}/>
    </svg>
    <span dir="auto">{name}</span>
    if play.shown.seal(level) is some(seal) { <WaxSeal seal={seal}/> }
  </button>
}
