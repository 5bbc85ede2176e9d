// Rain on the Plans: build a village by post, while showers wash letters off the mail.
import icons { Icon }
import ./desk/envelope { Controls, Envelope }
import ./desk/stamps { Stamps }
import ./map/board { Board }
import ./play

view Page() {
  <div class="page light">
    <header>
      <h1>"Rain on the Plans"</h1>
      <div class="tools">
        <button
          class="ghost"
          disabled={play.is_busy or play.journal.letters.is_empty()}
          on.click={play.undo()}
        >
          <Icon name={icons.undo_2}/><span>"Undo"</span>
        </button>
      </div>
    </header>
    <main>
      <div class="map"><Board/></div>
      <div class="desk">
        <Stamps/>
        <Envelope/>
        <Controls/>
      </div>
    </main>
  </div>
}
