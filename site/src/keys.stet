// The keyboard's shortcuts.
import widgets/shortcuts { Command }
import ./play

pub type Shortcut = next_word | wait | unwait | post | undo

pub const commands: List<Command<Shortcut>> = [
  Command { id: :next_word, label: "Next word", keys: "n" },
  Command { id: :wait, label: "Wait", keys: "w" },
  Command { id: :unwait, label: "Take back a wait", keys: "q" },
  Command { id: :post, label: "Post it, or skip the walk", keys: "p" },
  Command { id: :undo, label: "Undo", keys: "u" },
]

// Only the last letter that's undone comes back to the desk, so Undo takes a press for each.
pub fn run(shortcut: Shortcut, is_repeat: Bool) {
  match shortcut {
    :next_word => next_word()
    :wait => play.wait()
    :unwait => play.unwait()
    :post => if play.is_busy { play.skip_trip() } else { play.post() }
    :undo => if not is_repeat { play.undo() }
  }
}

fn next_word() {
  stock = copy play.level.stock
  index = stock.find(play.word) else panic("the chosen word is in stock")
  play.choose(stock[(index + 1) % stock.size])
}
