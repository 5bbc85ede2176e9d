// What a maker can put in a village.
import icons { Icon }
import widgets/tabs
import ../art/buildings { PostOffice }
import ../art/tile { Picture }
import ../design { Design, Patch }
import ../grid { address, columns, row }
import ../level { Wish }
import ../making { Tray }
import ../play
import ../weather { Shower }
import ../wording { capitals }
import ../words { Word }

pub view Trays(design: Design) {
  <tabs.Tabs
    id="trays"
    class="parts"
    aria-label="Parts of the village"
    items={Tray.all}
    selected={making.tray}
    on.select={making.choose_tray(value)}
  >
    view label(tray) { {tray.label} }
  </tabs.Tabs>
  <tabs.Panel id="trays" class="tray" key={making.tray}>
    match making.tray {
      :map => <Brushes/>
      :showers => <Showers showers={design.showers}/>
      :stock => <Stock stock={design.stock}/>
      :blueprints => <Blueprints wishes={design.wishes}/>
    }
  </tabs.Panel>
}

view Brushes() {
  <div class="choices" role="radiogroup" aria-label="What to put on the map">
    for patch in Patch.all {
      <Choice
        label={patch.name}
        is_chosen={making.brush == :patch(patch)}
        on.choose={making.choose_brush(:patch(patch))}
      >
        if patch.tile is some(word) {
          <Picture word={word}/>
        } else {
          <span class="picture" class.river={patch == :river}></span>
        }
      </Choice>
    }
    <Choice
      label="post office"
      is_chosen={making.brush == :post_office}
      on.choose={making.choose_brush(:post_office)}
    >
      <svg class="picture drawing" viewBox="-52 -62 104 104" aria-hidden="true"><PostOffice/></svg>
    </Choice>
  </div>
}

view Showers(showers: [Shower]) {
  if showers.is_empty() { <p class="nothing">"There are no showers yet."</p> }
  <ul class="showers">
    for shower in showers.sorted_by(shower => shower.start) key row(shower.start) {
      <ShowerRow shower={shower}/>
    }
  </ul>
}

view ShowerRow(shower: Shower) {
  live name = "row {row(shower.start) + 1}'s shower"
  live first = row(shower.start) * columns

  <li class="from-{shower.wind.name}">
    <label>
      "Start"
      <select
        aria-label="Start of {@name}"
        value={shower.start}
        on.change={making.revise(:change_shower(Shower { ..shower, start: value }))}
      >
        for plot in @first..@first + columns { <option value={plot}>{address(plot)}</option> }
      </select>
    </label>
    <label>
      "Colour"
      <select
        aria-label="Colour of {@name}"
        value={shower.wind}
        on.change={making.revise(:change_shower(Shower { ..shower, wind: value }))}
      >
        <option value="west">"Blue →"</option>
        <option value="east">"Purple ←"</option>
      </select>
    </label>
    <label>
      "Length"
      <select
        aria-label="Length of {@name}"
        value={shower.length}
        on.change={making.revise(:change_shower(Shower { ..shower, length: value }))}
      >
        for length in 1..=columns { <option value={length}>"{length}"</option> }
      </select>
    </label>
    <button
      class="ghost icon"
      aria-label="Remove {@name}"
      on.click={making.revise(:remove_shower(shower))}
    >
      <Icon name={icons.x}/>
    </button>
  </li>
}

view Stock(stock: [Word]) {
  <div class="choices" role="group" aria-label="Stamps in stock">
    for word in Word.all if word.is_stocked {
      <button
        class="plain choice"
        class.chosen={stock.has(word)}
        aria-pressed={stock.has(word)}
        on.click={making.revise(:toggle_stamp(word))}
      >
        <Picture word={word}/>
        {word.name}
      </button>
    }
  </div>
}

view Blueprints(wishes: [Wish]) {
  <ul class="blueprints">
    for wish in wishes key wish.plot {
      <li>
        <button
          class="plain"
          aria-label="Remove {capitals(wish.word)} at {address(wish.plot)}"
          on.click={making.revise(:remove_wish(wish))}
        >
          <b>{capitals(wish.word)}</b>
          " {address(wish.plot)}"
          <Icon name={icons.x}/>
        </button>
      </li>
    }
  </ul>
  <div class="choices" role="radiogroup" aria-label="Word for the next blueprint">
    for word in play.shown.album().sorted_by(word => word.name) {
      <Choice
        label={word.name}
        is_chosen={making.blueprint == word}
        on.choose={making.choose_blueprint(word)}
      >
        <Picture word={word}/>
      </Choice>
    }
  </div>
}

// These are radio buttons, so that Tab passes a whole tray in one press.
view Choice(label: Str, is_chosen: Bool, children: view(), on.choose) {
  <label class="choice" class.chosen={is_chosen}>
    <input type="radio" name="choice" checked={is_chosen} on.change={on.choose()}/>
    children()
    {label}
  </label>
}
