// The state of the workshop, where a player makes a village, and what its controls do.
import widgets/dialog
import widgets/toasts
import ./design { Design, Edit, Fault, Patch }
import ./grid { Plot }
import ./level { Wish }
import ./notices
import ./play
import ./progress { PlotNeeded, Progress, Revision }
import ./save
import ./village { Village }
import ./weather { Shower }
import ./wording
import ./words { Word }

pub table Tray | label: Str   | instruction: Str {
  map          | "Map"        | "Choose something, and press a plot to put it there. Scenery is free to change."
  showers      | "Showers"    | "Press a plot to start a shower there. A row can have one."
  stock        | "Stock"      | "Choose the stamps that can be posted in this village."
  blueprints   | "Blueprints" | "Choose a word from your album, and press the plot that should have it."
}

pub type Brush = post_office | patch(Patch)

pub var tray = Tray.map
pub var brush = Brush.patch(:lane)
pub var blueprint = Word.house

// Why the last thing that the maker tried was refused, if it was.
pub var refusal: Text? = none

task tidy_up {
  restart on play.shown.level_id, play.is_making

  choose_tray(:map)
}

pub fn choose_tray(next: Tray) {
  @tray = next
  @refusal = none
}

pub fn choose_brush(next: Brush) { @brush = next }
pub fn choose_blueprint(next: Word) { @blueprint = next }

// Returns false if there's no room for another village.
pub fn make(title: Str, start: Design) -> Bool {
  is_made = save.change(saved => saved.make(title, start))
  if is_made { play.leave_village() } else { notices.tell(wording.no_room) }
  is_made
}

pub fn ask_to_delete(id: Str, village: Village) {
  // During a trip the page shows an older save, which would look like another tab's doing.
  play.skip_trip()
  seen = copy play.shown
  is_sure = await dialog.confirm(
    "Delete “{wording.name(village)}”?",
    detail: "The village will go, with its letters and its seal. Your album will stay.",
    accept: "Delete it",
    is_destructive: true,
  )
  if not is_sure { return }
  if not save.change(saved => saved.delete_as_seen(seen, id)) {
    toasts.show(wording.caught_up)
  } else if id == seen.level_id {
    play.leave_village()
  }
}

pub fn retitle(title: Str) {
  id = copy play.shown.level_id
  @refusal = none
  save.change(saved => saved.retitle(id, title)) catch fault { @refusal = fault.reason }
}

pub fn press(plot: Plot) {
  match @tray {
    :map => match @brush {
      :post_office => revise(:move_post_office(plot))
      :patch(patch) => revise(:paint(plot, patch))
    }
    :showers => revise(:add_shower(Shower { start: plot, length: 1, wind: :west }))
    :stock => {}
    :blueprints => revise(:add_wish(Wish { word: @blueprint, plot }))
  }
}

pub action revise(change: Edit) {
  skip if running

  seen = copy play.shown
  if try_revision(seen, change, may_clear: false) != :would_clear { return }
  is_sure = await dialog.confirm(
    "Change this village?",
    detail: "Its letters and its seal will go, and you'll have to finish it again before you can "
      + "send it. Links that you've sent will stay as they are.",
    accept: "Change it",
    is_destructive: true,
  )
  if is_sure { _ = try_revision(seen, change, may_clear: true) }
}

fn try_revision(seen: Progress, change: Edit, may_clear: Bool = false) -> Revision {
  @refusal = none
  outcome = save.change(saved => saved.revise_as_seen(seen, change, may_clear)) catch failure {
    @refusal = match failure {
      Fault(fault) => fault.reason
      PlotNeeded(need) => need.reason
    }

    return :unchanged
  }

  if outcome == :out_of_date { toasts.show(wording.caught_up) }
  outcome
}

pub fn play_draft() {
  village = play.draft else return
  @refusal = wording.lack(village)
  if village.is_playable() { play.open(copy play.shown.level_id) }
}
