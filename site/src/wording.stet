// What the page says about a letter, and about a player's own village.
import ./delivery { Delivery, Loss }
import ./game { Refusal }
import ./grid { address }
import ./link { Flaw }
import ./village { Village, title_fault }
import ./words { Wind, Word }

// One character of the word that was posted, and the wind that washed it off, if one has.
pub data Mark { character: Text, washed_by: Wind? = none }

pub fn capitals(word: Word) -> Text { word.name.upper_ascii() }

pub fn marks(word: Word) -> List<Mark> {
  capitals(word).bytes.map(byte => Mark { character: "{Char(byte)}" })
}

// How the letter looks once the carrier has gone this many steps.
pub fn marks_after(delivery: Delivery, steps: Int) -> List<Mark> {
  var all = marks(delivery.sent())

  // A loss counts its position among the characters that were still there.
  var remaining = List.filled_by(all.size, index => index)
  for loss in delivery.losses() {
    if loss.step <= steps { all[remaining.remove(loss.position)].washed_by = loss.wind }
  }

  all
}

pub fn lost_character(loss: Loss) -> Text { marks(loss.from)[loss.position].character }

pub fn account(delivery: Delivery) -> Text {
  losses = delivery.losses()
  if not losses.is_empty() {
    each_loss = losses.map(loss => "{lost_character(loss)} at {address(loss.plot)}")
    return "The rain will take {each_loss.join(", ")}."
  }

  if delivery.stops.any(stop => stop.soaking is not none) {
    "It will get wet, but the ink will hold."
  } else {
    "It will stay dry all the way."
  }
}

pub table explain(refusal: Refusal) -> Str {
  :listed   => "What stands there is listed, and has to stay."
  :river    => "That's water. You can only order something that belongs there, such as a bridge."
  :no_route => "The carrier can't get there. A plot has to touch a lane that leads to the post office."
}

pub fn name(village: Village) -> Text {
  if village.has_title() { village.title } else { "Untitled" }
}

// What tells a postcard from others with the same title.
pub fn standing(village: Village) -> Text {
  whose = if village.is_received { "Received" } else { "Yours" }
  if village.solution.is_empty() {
    "Your draft"
  } else {
    "{whose} · gold seal for {village.solution.size}"
  }
}

// Why a maker's village can't be played, if it can't.
pub fn lack(village: Village) -> Text? {
  var missing = village.missing().map(essential => essential.phrase)
  last = try missing.pop()
  all = if missing.is_empty() { last } else { "{missing.join(", ")} and {last}" }
  "It needs {all} before it can be played."
}

// Why a village that isn't fit to send has no link.
pub fn why_no_link(village: Village) -> Text {
  letters = village.solution.size
  if not village.is_solved() {
    "This village must be finished first, in at most 30 letters, before it can be sent."
  } else if letters > link.max_letters {
    "Your best is {letters} letters. This village must be finished in at most 30 before it can be sent."
  } else {
    title_fault(village.title)?.reason else "This village needs a title before it can be sent."
  }
}

pub table link_refusal(flaw: Flaw) -> Str {
  :damaged     => "That link wasn't opened, because it's damaged. Part of it may be missing."
  :over_limits => "That link wasn't opened, because its village breaks the rules for making one."
  :unfinished  => "That link wasn't opened, because it doesn't show that its village can be finished within its gold seal."
}

pub const no_room = "This browser keeps 30 villages, and has no room for another. Delete one first."
pub const no_room_for_link = "That link wasn't opened. {no_room}"
pub const link_not_saved = "That link's village couldn't be saved on this device, so keep the link."
pub const caught_up = "Another tab has moved the game on, so nothing was changed. Please try again."
