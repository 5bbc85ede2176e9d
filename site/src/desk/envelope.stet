// The letter that's about to be posted, with the word that will arrive, and the buttons to send it.
import icons { Icon }
import ../art/tile { Picture }
import ../delivery { Delivery }
import ../grid { address }
import ../play
import ../wording { Mark, capitals }

pub view Envelope() {
  <section class="envelope" aria-label="Your letter" aria-live="polite">
    match play.preview {
      some(:accepted(delivery)) => <Outlook delivery={delivery}/>
      some(:refused(refusal)) => <Unsent note={wording.explain(refusal)}/>
      none => <Unsent note="Pick a plot on the map, to see what will arrive there."/>
    }
  </section>
}

view Unsent(note: Str) {
  <p class="to">"To the builder at {play.address.map(plot => address(plot)) else "…"}"</p>
  <Writing marks={wording.marks(play.word)}/>
  <div class="outcome">
    <Picture word={play.word}/>
    <div>
      if play.address is none { <p class="about">{play.word.caption}</p> }
      <p class="note">{note}</p>
    </div>
  </div>
}

view Outlook(delivery: Delivery) {
  <p class="to">
    "To the builder at {address(delivery.goal())}, {delivery.steps().with_noun("step", "steps")} away"
  </p>
  <Writing marks={wording.marks_after(delivery, play.trip?.reached else delivery.steps())}/>
  <div class="outcome">
    <Picture word={delivery.arrives()}/>
    <div>
      <p class="arrives">"Will arrive as " <strong>{capitals(delivery.arrives())}</strong></p>
      <p class="note">{wording.account(delivery)}</p>
      if play.level.wish_at(delivery.goal()) is some(wish) {
        if wish == delivery.arrives() {
          <p class="verdict as-planned">"That's the plan!"</p>
        } else {
          <p class="verdict">"The plan says {capitals(wish)}."</p>
        }
      }
    </div>
  </div>
}

view Writing(marks: [Mark]) {
  <p class="writing">
    for index, mark in marks key index {
      if mark.washed_by is some(wind) {
        <del class="from-{wind.name}">{mark.character}</del>
      } else {
        <span>{mark.character}</span>
      }
    }
  </p>
}

pub view Controls() {
  <div class="controls">
    <button
      class="icon"
      aria-label="Take back a wait"
      disabled={play.is_busy or play.journal.waits == 0}
      on.click={play.unwait()}
    >
      <Icon name={icons.step_back}/>
    </button>
    if play.is_busy {
      <button on.click={play.skip_trip()}><Icon name={icons.fast_forward}/>"Skip"</button>
    } else {
      <button on.click={play.wait()}><Icon name={icons.hourglass}/>"Wait"</button>
    }
    <button class="primary" disabled={play.is_busy or play.delivery is none} on.click={play.post()}>
      <Icon name={icons.send}/>"Post it"
    </button>
  </div>
}
