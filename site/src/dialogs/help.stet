// How to play.
import widgets/shortcuts
import ../art/tile { Picture }
import ../keys
import ../wording { capitals }
import ../words { Wind, Word }

pub view Help() {
  <div class="help">
    <section>
      <h3>"Build by post"</h3>
      <p>
        "Pick a word and a plot, and post it. The builder makes exactly what the letter says when it "
        "arrives, and the envelope always shows what that will be."
      </p>
      <p>
        "The carrier takes the shortest route by lanes, arcades, arches and bridges, and can step off "
        "them on to one plot at the end. If two routes are as short, the carrier keeps north, and then "
        "west. You can build over a lane, or over your own work."
      </p>
      <p>"Build each blueprint to finish a village. Waiting is free, and so is Undo."</p>
    </section>
    <section>
      <h3>"Mind the rain"</h3>
      <p>
        "Showers drift one plot for each of the carrier's steps. Every step in the rain is a soaking, "
        "unless it's under an arcade or an arch. A soaking takes one letter, but only if that leaves "
        "a word in the album."
      </p>
      <Example word={:bridge} wind={:west}>
        "Blue showers drift right, and take the first letter they can."
      </Example>
      <Example word={:bridge} wind={:east}>
        "Purple showers drift left, and take the last letter they can."
      </Example>
    </section>
    <section>
      <h3>"Make your own"</h3>
      <p>
        "In Villages, make a village from grass or from a copy of another. Finish it in at most 30 "
        "letters, and Copy link gives you a link to post to a friend. Their gold seal is for your "
        "fewest letters."
      </p>
    </section>
    <section class="keys">
      <h3>"Keys"</h3>
      <p>
        "On the map, the arrow keys move from plot to plot. In the workshop, Enter presses one."
      </p>
      <shortcuts.Sheet commands={keys.commands}/>
    </section>
  </div>
}

view Example(word: Word, wind: Wind, children: view()) {
  <div class="example from-{wind.name}">
    <Picture word={word.soaked(wind)}/>
    <p><b>"{capitals(word)} → {capitals(word.soaked(wind))}"</b>children()</p>
  </div>
}
