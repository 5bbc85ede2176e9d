// The top of the workshop, with the village's title and the reason for any refusal.
import icons { Icon }
import ../desk/copy_link { CopyLink }
import ../making
import ../village { Village }

pub view Heading(village: Village) {
  <section class="heading">
    <div class="top">
      <h2 tabindex="-1" autofocus>"Workshop"</h2>
      <CopyLink/>
      <button class="primary" on.click={making.play_draft()}>
        <Icon name={icons.play}/>"Play"
      </button>
    </div>
    <input
      aria-label="Title"
      placeholder="Title"
      autocomplete="off"
      dir="auto"
      value={village.title}
      on.input={making.retitle(value)}
    />
    <div class="note">
      <p class="refusal" role="alert">{making.refusal else ""}</p>
      if making.refusal is none { <p>{making.tray.instruction}</p> }
    </div>
  </section>
}
