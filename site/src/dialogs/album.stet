// The illustrated vocabulary. An accident is only a silhouette until it has been built.
import ../art/tile { Picture }
import ../families
import ../play
import ../wording { capitals }
import ../words { Word }

pub const accident_count = Word.all.count(word => not word.is_stocked)

pub view Album() {
  var picked = Word.bridge

  <p class="intro">
    "You've found {play.shown.accidents_found()} of the {accident_count} tiles that can only be had by accident. "
    "Each arrow is a soaking."
  </p>
  <ul>
    for word in Word.all if word.is_stocked {
      <li>
        for depth, generation in families.generations(word) key depth {
          if depth > 0 { <span class="arrow" aria-hidden="true">"→"</span> }
          for index, member in generation key member {
            if index > 0 { <i class="or">"or"</i> }
            <Entry word={member} is_picked={member == @picked} on.pick={@picked = member}/>
          }
        }
      </li>
    }
  </ul>
  <p class="caption" role="status">
    if play.shown.knows(@picked) { <b>{capitals(@picked)}</b> " {@picked.caption} " }
    <i>{families.recipe(@picked, word => play.shown.knows(word))}</i>
  </p>
}

view Entry(word: Word, is_picked: Bool, on.pick) {
  live is_known = play.shown.knows(word)

  <button
    class="plain entry"
    class.accident={not word.is_stocked}
    class.unknown={not @is_known}
    aria-label={if @is_known { "{word.name}" } else { "Not found yet, {word.name.size} letters" }}
    aria-pressed={is_picked}
    on.click={on.pick()}
  >
    <Picture word={word}/>
    if @is_known { {capitals(word)} } else { {"?".repeat(word.name.size)} }
  </button>
}
