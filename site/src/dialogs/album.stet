// The illustrated vocabulary. An accident is only a silhouette until it has been built.
import icons { Icon }
import ../art/tile { Picture }
import ../families
import ../play
import ../wording { capitals }
import ../words { Word }

pub const accident_count = Word.all.count(word => not word.is_stocked)

pub view Album() {
  var picked = Word.bridge

  <p class="intro">
    "You've found {play.shown.accidents_found()} of the {accident_count} tiles that can only be had by accident. "
    "Each arrow is a soaking. It's blue or purple if only that shower does it, and grey if either does."
  </p>
  <ul class="families">
    for word in Word.all if word.is_stocked {
      <li class="family"><Tree word={word} picked={edit @picked}/></li>
    }
  </ul>
  <p class="caption" role="status">
    if play.shown.knows(@picked) { <b>{capitals(@picked)}</b> " {@picked.caption} " }
    <i>{families.recipe(@picked, word => play.shown.knows(word))}</i>
  </p>
}

// A word, with a branch for each word that one soaking makes of it.
view Tree(word: Word, edit picked: Word) {
  live branches = families.children(word)
  live name = if play.shown.knows(word) {
    "{word.name}"
  } else {
    "the {word.name.size}-letter word"
  }

  <Entry word={word} is_picked={word == @picked} on.pick={@picked = word}/>
  if not @branches.is_empty() {
    <ul class.forked={@branches.size > 1}>
      for child in @branches {
        wind = families.only_wind(word, child)
        <li>
          <span
            class="arrow"
            class.from-west={wind == :west}
            class.from-east={wind == :east}
            role="img"
            aria-label="In {families.shower_name(wind)}, {@name} soaks into"
          >
            <Icon name={icons.arrow_right}/>
          </span>
          <Tree word={child} picked={edit @picked}/>
        </li>
      }
    </ul>
  }
}

view Entry(word: Word, is_picked: Bool, on.pick) {
  live is_known = play.shown.knows(word)

  <button
    class="plain entry"
    class.accident={not word.is_stocked}
    class.unknown={not @is_known}
    aria-label={if @is_known { "{word.name}" } else { "Not found yet, {word.name.size} letters" }}
    aria-pressed={is_picked}
    on.click={on.pick()}
  >
    <Picture word={word}/>
    if @is_known { {capitals(word)} } else { {"?".repeat(word.name.size)} }
  </button>
}
