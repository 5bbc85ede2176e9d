// Steps that tests take on a save, as a tab that's up to date would.
import ../design { Design, Edit, Patch, Sketch }
import ../grid { address, plot_at, plot_count }
import ../level { Wish }
import ../progress { Progress, Revision }
import ../village { Village }
import ../weather { Shower }
import ../words { Word }

pub fn made(title: Str, start: Design) -> Progress {
  var progress = Progress()
  expect progress.make(title, start)
  progress.go_to(copy progress.level_id, false)
  progress
}

// The maker's village that the player is in.
pub fn own(progress: Progress) -> Village { progress.own_village() else panic("it was made") }

pub fn send(edit progress: Progress, waits: Int, word: Word, spot: Str) {
  level = progress.level()
  for _ in 0..waits { progress.pause(level, :wait) }
  seen = copy progress
  expect progress.post_as_seen(seen, level, word, plot_at(spot)) is not none
}

pub fn start_over(edit progress: Progress) {
  seen = copy progress
  expect progress.start_over_as_seen(seen, seen.level())
}

pub fn revise(edit progress: Progress, change: Edit, may_clear: Bool = true) -> Revision {
  seen = copy progress
  progress.revise_as_seen(seen, change, may_clear)
}

// Finishes "Last orders" with one letter more than it needs.
pub fn finish_in_three(edit progress: Progress) {
  send(edit progress, 0, :stable, "E4")
  send(edit progress, 7, :stable, "E4")
  send(edit progress, 6, :stable, "C3")
}

// Finishes "Last orders" in as few letters as it can be.
pub fn finish_in_two(edit progress: Progress) {
  send(edit progress, 1, :stable, "E4")
  send(edit progress, 6, :stable, "C3")
}

// The longest emoji has ten code points, and takes 35 bytes.
pub const longest_title = "👩🏻‍❤️‍💋‍👨🏼".repeat(40)

// A village at every limit, finished in this many letters. Its map is nearly all lanes, with the
// post office in the last corner, which is the most work for the search for a route.
pub fn largest(letters: Int) -> Progress {
  var map = List.filled(plot_count, Patch.lane)
  for index, patch in Patch.all[2..] { map[9 * (index / 4 + 1) + 2 * (index % 4)] = patch }
  map[53] = :grass
  var progress = made(longest_title, Sketch {
    map,
    post_office: 53,
    showers: List.filled_by(6, row => Shower {
      start: row * 10,
      length: 1,
      wind: if row % 2 == 0 { :west } else { :east },
    }),
    stock: Word.all.filter(word => word.is_stocked),
    wishes: List.filled_by(8, plot => Wish { word: :dragon, plot }),
  })

  for index in 0..letters - 8 {
    send(edit progress, if index == 5 { 1000 } else { 0 }, :lane, "A5")
  }

  level = progress.level()
  for wish in level.wishes {
    while progress.game(level).preview(:dragoon, wish.plot) is :accepted(delivery)
        and delivery.arrives() != :dragon {
      progress.pause(level, :wait)
    }

    send(edit progress, 0, :dragoon, address(wish.plot))
  }

  progress
}
