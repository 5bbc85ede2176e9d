// The words that can be posted in this level, as a sheet of stamps.
import ../art/tile { Picture }
import ../play

// How many fit across the desk, at the sizes in stamps.css.
const large_in_a_row = 4
const small_in_a_row = 7

// Even small stamps take several rows, so the rest of the desk may have to make room.
pub live is_crowded = play.level.stock.size > small_in_a_row

pub view Stamps() {
  // A second row of large stamps would squeeze the brief.
  live are_small = play.level.stock.size > large_in_a_row

  <div class="stamps" class.many={@are_small} role="group" aria-label="Words">
    for word in play.level.stock {
      <button
        class="plain"
        disabled={play.is_busy}
        aria-pressed={play.word == word}
        on.click={play.choose(word)}
      >
        <Picture word={word}/>
        {word.name}
      </button>
    }
  </div>
}
