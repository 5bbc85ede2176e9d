// Rain on the Plans: build a village by post, while showers wash letters off the mail.
import icons { Icon }
import router
import widgets/dialog
import widgets/shortcuts
import widgets/toasts
import ./desk/commission { Commission, Thanks }
import ./desk/copy_link { UncopiedLink }
import ./desk/envelope { Controls, Envelope }
import ./desk/stamps { Stamps }
import ./dialogs/album { Album }
import ./dialogs/clearing { ask_to_start_over }
import ./dialogs/frame { Frame }
import ./dialogs/help { Help }
import ./dialogs/villages { Villages }
import ./inbox
import ./keys
import ./making
import ./map/board { Board, DraftBoard }
import ./play
import ./progress { Progress }
import ./receiving
import ./save
import ./sound
import ./workshop/heading { Heading }
import ./workshop/trays { Trays }

// Clearing a village can't be undone, so no single press does it.
claim before Progress.start_over_as_seen(_, _, _) { dialog.confirm returned true }

// Nor does an edit clear a village's letters or seal unasked, and nor is a village deleted.
claim before Progress.revise_as_seen(_, _, _, may_clear) {
  not may_clear or dialog.confirm returned true
}

claim before Progress.delete_as_seen(_, _, _) { dialog.confirm returned true }

// Only `save.change` looks at what it's about to replace, so no move may go round it.
claim never uses Storage.set except [save.change, inbox.add, inbox.remove, sound.toggle]

type Folder = villages | album | help

var open_folder: Folder? = none

// A link may come as the page opens, or be pasted into the address of one that's open.
task follow_links {
  restart on router.fragment()

  if receiving.open_link() { @open_folder = none }
}

view Page() {
  var listener = shortcuts.Listener()

  <div
    class="page light"
    on.keydown={
      if play.is_making { return }
      if @listener.press(event, keys.commands) is some(shortcut) {
        keys.run(shortcut, event.repeat)
      }
    }
  >
    <header>
      <h1>"Rain on the Plans"</h1>
      <Tools/>
    </header>
    if play.draft is some(village) {
      <main key={play.shown.level_id}>
        <div class="brief"><Heading village={village}/></div>
        <div class="map"><DraftBoard design={village.design} on.press={making.press(value)}/></div>
        <div class="desk"><Trays design={village.design}/></div>
      </main>
    } else {
      <main class="game" class.crowded={stamps.is_crowded}>
        <div class="map"><Board/></div>
        <div class="brief"><Commission/></div>
        <div class="desk">
          if play.is_finished {
            <Thanks/>
          } else {
            <Stamps/>
            <Envelope/>
            <Controls/>
          }
        </div>
      </main>
    }
    if @open_folder is some(folder) { <OpenFolder folder={folder}/> }
    <UncopiedLink/>
    <dialog.ConfirmDialog/>
    <toasts.ToastList/>
  </div>
}

view Tools() {
  live has_letters = not play.is_making and not play.is_busy and not play.journal.letters.is_empty()

  <div class="tools">
    <Tool label="Undo" disabled={not @has_letters} on.click={play.undo()}>
      <Icon name={icons.undo_2}/>
    </Tool>
    <Tool label="Start over" disabled={not @has_letters} on.click={await ask_to_start_over()}>
      <Icon name={icons.rotate_ccw}/>
    </Tool>
    <Tool label="Villages" on.click={@open_folder = :villages}><Icon name={icons.map}/></Tool>
    <Tool label="Album" on.click={@open_folder = :album}><Icon name={icons.book_open}/></Tool>
    <Tool label="How to play" on.click={@open_folder = :help}>
      <Icon name={icons.circle_help}/>
    </Tool>
    <Tool label={if sound.is_on { "Mute" } else { "Unmute" }} on.click={sound.toggle()}>
      <Icon name={if sound.is_on { icons.volume_2 } else { icons.volume_x }}/>
    </Tool>
  </div>
}

// On a narrow screen, only the icon shows.
view Tool(label: Str, children: view(), ...button) {
  <button class="ghost" aria-label={label} ...>children()<span class="label">{label}</span></button>
}

view OpenFolder(folder: Folder) {
  match folder {
    :help => <Frame title="How to play" on.close={@open_folder = none}><Help/></Frame>
    :album => <Frame title="Album" on.close={@open_folder = none}><Album/></Frame>
    :villages => <Frame title="Villages" on.close={@open_folder = none}>
      <Villages on.leave={@open_folder = none}/>
    </Frame>
  }
}
