// Every level, as a postcard of how the player left it.
import icons { Icon }
import ../design { Design }
import ../desk/seal { WaxSeal }
import ../level { Level }
import ../levels
import ../making
import ../map/landscape { Ground, Tiles }
import ../play
import ../progress { max_kept }
import ../wording

pub view Villages(on.leave) {
  fn open(id: Str, is_editing: Bool = false) {
    play.open(id, is_editing: is_editing)
    on.leave()
  }

  fn make(title: Str, start: Design) {
    if making.make(title, start) { on.leave() }
  }

  <div class="make">
    <button class="primary" on.click={make("", design.blank())}>
      <Icon name={icons.plus}/>"Make a village"
    </button>
    <p>"Start from grass, or press Copy under any village to start from that."</p>
  </div>
  <ul>
    for level in levels.all key level.id {
      name = levels.heading(level)
      <li>
        <Postcard level={level} name={name} on.pick={open(level.id)}/>
        <div class="actions">
          <Action verb="Copy" name={name} on.click={make(level.title, design.of_level(level))}/>
        </div>
      </li>
    }
  </ul>
  if not play.shown.kept.is_empty() {
    <h3>"Made and received " <small>"{play.shown.kept.size} of {max_kept}"</small></h3>
    <ul class="kept" tabindex="-1">
      for id, village in play.shown.kept {
        name = wording.name(village)
        <li>
          <Postcard level={village.level(id)} name={name} on.pick={open(id)}>
            <small>{wording.standing(village)}</small>
          </Postcard>
          <div class="actions">
            <Action verb="Copy" name={name} on.click={make(village.title, village.design)}/>
            if not village.is_received {
              <Action verb="Edit" name={name} on.click={open(id, is_editing: true)}/>
            }
            <Action verb="Delete" name={name} on.click={await making.ask_to_delete(id, village)}/>
          </div>
        </li>
      }
    </ul>
  }
}

view Action(verb: Str, name: Str, ...button) {
  <button class="ghost small" aria-label="{verb} {name}" ...>{verb}</button>
}

view Postcard(level: Level, name: Str, children: view(), on.pick) {
  live land = play.shown.game(level).land
  live is_current = level.id == if play.is_making { play.shown.level_id } else { play.level.id }

  <button class="plain postcard" aria-current={@is_current} on.click={on.pick()}>
    <svg viewBox="0 0 900 600" aria-hidden="true">
      <Ground land={@land}/>
      <Tiles land={@land} are_covered={false}/>
      <Tiles land={@land} are_covered={true}/>
    </svg>
    <span dir="auto">{name}</span>
    children()
    if play.shown.seal(level) is some(seal) { <WaxSeal seal={seal}/> }
  </button>
}
