// A dialog with a title and a button to close it.
import icons { Icon }
import widgets/dialog

pub view Frame(title: Str, children: view(), on.close) {
  <dialog.Dialog class="folder" aria-label={title} on.close={on.close()}>
    <div class="title">
      <h2>{title}</h2>
      <button class="ghost icon" aria-label="Close" on.click={on.close()}>
        <Icon name={icons.x}/>
      </button>
    </div>
    children()
  </dialog.Dialog>
}
