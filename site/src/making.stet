// The state of the workshop, where a player makes a village, and what its controls do.
import widgets/dialog
import widgets/toasts
import ./design { Design, Edit, Patch }
import ./grid { Plot }
import ./play
import ./progress { Progress, Revision }
import ./save
import ./wording

pub type Brush = post_office | patch(Patch)

pub var brush = Brush.patch(:lane)

// Why the last thing that the maker tried was refused, if it was.
pub var refusal: Text? = none

task forget_refusal {
  restart on play.shown.level_id, play.is_making

  @refusal = none
}

pub fn choose_brush(next: Brush) { @brush = next }

// Returns false if there's no room for another village.
pub fn make(title: Str, start: Design) -> Bool {
  is_made = save.change(saved => saved.make(title, start))
  if is_made { play.arrive() }
  is_made
}

pub fn retitle(title: Str) {
  id = copy play.shown.level_id
  @refusal = none
  save.change(saved => saved.retitle(id, title)) catch fault { @refusal = fault.reason }
}

pub fn press(plot: Plot) {
  revise(match @brush {
    :post_office => :move_post_office(plot)
    :patch(patch) => :paint(plot, patch)
  })
}

pub action revise(change: Edit) {
  skip if running

  seen = copy play.shown
  if try_revision(seen, change, may_clear: false) != :would_clear { return }
  is_sure = await dialog.confirm(
    "Change this village?",
    detail: "Its letters and its seal will go, and you'll have to finish it again before you can "
      + "send it. Links that you've sent will stay as they are.",
    accept: "Change it",
    is_destructive: true,
  )
  if is_sure { _ = try_revision(seen, change, may_clear: true) }
}

fn try_revision(seen: Progress, change: Edit, may_clear: Bool = false) -> Revision {
  @refusal = none
  outcome = save.change(saved => saved.revise_as_seen(seen, change, may_clear)) catch fault {
    @refusal = fault.reason
    return :unchanged
  }

  if outcome == :out_of_date { toasts.show(wording.caught_up) }
  outcome
}

pub fn play_draft() {
  village = play.draft else return
  @refusal = wording.lack(village)
  if village.is_playable() { play.open(copy play.shown.level_id) }
}
