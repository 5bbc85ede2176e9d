// The words that can be posted in this level, as a sheet of stamps.
import ../art/tile { Picture }
import ../play

pub view Stamps() {
  // Only four large stamps fit in a row, and a second row of them would squeeze the brief.
  <div class="stamps" class.many={play.level.stock.size > 4} role="group" aria-label="Words">
    for word in play.level.stock {
      <button
        class="plain"
        disabled={play.is_busy}
        aria-pressed={play.word == word}
        on.click={play.choose(word)}
      >
        <Picture word={word}/>
        {word.name}
      </button>
    }
  </div>
}
