// The button that copies a village's link, and what's shown if the browser won't.
import icons { Icon }
import ../dialogs/frame { Frame }
import ../sharing

// It's never disabled, so that it can say why there's no link yet.
pub view CopyLink(...button) {
  <button on.click={sharing.copy_link()} ...><Icon name={icons.link}/>"Copy link"</button>
}

pub view UncopiedLink() {
  if sharing.uncopied is some(address) {
    <Frame title="Your link" on.close={sharing.forget_uncopied()}>
      <label>
        "This browser wouldn't copy the link, so please copy it from here."
        <input readonly autofocus value={address}/>
      </label>
    </Frame>
  }
}
