// The question that comes before a village is cleared.
import widgets/dialog
import ../play

pub fn ask_to_start_over() {
  seen = copy play.shown
  is_sure = await dialog.confirm(
    if play.level.is_free_play() { "Clear the open country?" } else { "Clear this village?" },
    detail: "All that you've built here will go. Your album and your seals will stay.",
    accept: "Clear it",
    is_destructive: true,
  )
  if is_sure { play.start_over(seen) }
}
