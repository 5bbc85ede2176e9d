// What a maker can put in a village.
import ../art/buildings { PostOffice }
import ../art/tile { Picture }
import ../design { Patch }
import ../making

pub view Trays() { <Brushes/> }

view Brushes() {
  <div class="choices" role="radiogroup" aria-label="What to put on the map">
    for patch in Patch.all {
      <Choice
        label={patch.name}
        is_chosen={making.brush == :patch(patch)}
        on.choose={making.choose_brush(:patch(patch))}
      >
        if patch.tile is some(word) {
          <Picture word={word}/>
        } else {
          <span class="picture" class.river={patch == :river}></span>
        }
      </Choice>
    }
    <Choice
      label="post office"
      is_chosen={making.brush == :post_office}
      on.choose={making.choose_brush(:post_office)}
    >
      <svg class="picture drawing" viewBox="-52 -62 104 104" aria-hidden="true"><PostOffice/></svg>
    </Choice>
  </div>
}

// These are radio buttons, so that Tab passes a whole tray in one press.
view Choice(label: Str, is_chosen: Bool, children: view(), on.choose) {
  <label class="choice" class.chosen={is_chosen}>
    <input type="radio" name="choice" checked={is_chosen} on.change={on.choose()}/>
    children()
    {label}
  </label>
}
