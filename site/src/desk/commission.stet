// What the village has asked for, how it's going, and its thanks at the end.
import icons { Icon }
import ../dialogs/clearing { ask_to_start_over }
import ../grid { address }
import ../level { Wish }
import ../levels
import ../play
import ../progress { seal_for }
import ../wording
import ./copy_link { CopyLink }
import ./seal { WaxSeal }

pub view Commission() {
  <section class="commission" key={play.level.id}>
    <h2 dir="auto">{@heading}</h2>
    if @is_own {
      <div class="own">
        <button on.click={play.open(copy play.level.id, is_editing: true)}>
          <Icon name={icons.pencil}/>"Edit"
        </button>
        if not play.is_finished { <CopyLink/> }
      </div>
    } else {
      <p>{play.level.brief}</p>
    }
    if not play.level.is_free_play() {
      <ul>
        for wish in play.level.wishes key wish.plot { <WishItem wish={wish}/> }
      </ul>
    }
    if play.level.hint is some(hint) {
      <details on.toggle={Window.scroll_into_view("hint")}>
        <summary>
          <span class="tally">{@tally}</span>
          <span class="hint">"Hint"</span>
        </summary>
        <p id="hint">{hint}</p>
      </details>
    } else {
      <div class="tally">{@tally}</div>
    }
  </section>
}

live heading = play.shown.kept.get(play.level.id).map(wording.name) else levels.heading(play.level)
live is_own = play.shown.own_village() is not none
live sent = play.game.letters_sent.with_noun("letter", "letters")

live tally = if play.level.par is some(par) {
  "{@sent} sent · gold seal for {par}"
} else {
  "{@sent} sent"
}

view WishItem(wish: Wish) {
  live is_met = wish.is_met(play.game.land)

  <li>
    <button
      class="plain wish"
      class.met={@is_met}
      disabled={play.is_finished}
      on.click={play.aim(wish.plot)}
    >
      if @is_met {
        <Icon name={icons.check}/>
        <span class="sr-only">"Built: "</span>
      }
      <b>{wish.word.name}</b>
      " {address(wish.plot)}"
    </button>
  </li>
}

pub view Thanks() {
  live seal = seal_for(play.level, play.game.letters_sent)

  <section class="thanks" role="status">
    <WaxSeal seal={@seal}/>
    <h2>"All as planned!"</h2>
    <p>
      if @seal == :red and play.level.par is some(par) {
        "Built with {@sent}. It can be done with {par}, for the gold seal."
      } else {
        "Built with {@sent}, which earns the gold seal."
      }
    </p>
    <div class="row">
      <button on.click={await ask_to_start_over()}>"Play it again"</button>
      if @is_own { <CopyLink class="primary" autofocus/> }
      if levels.after(play.level.id) is some(next) {
        <button class="primary" autofocus on.click={play.open(next.id)}>
          if next.is_free_play() { "On to the open country" } else { "Next village" }
        </button>
      }
    </div>
  </section>
}
