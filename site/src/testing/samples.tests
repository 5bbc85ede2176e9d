// Villages that several files' tests make.
import ../design { Design, Edit, edited }
import ../grid { plot_at }
import ../level { Wish }
import ../weather { Shower }
import ../words { Wind, Word }

pub fn shower(start: Str, length: Int, wind: Wind) -> Shower {
  Shower { start: plot_at(start), length, wind }
}

pub fn wish(word: Word, address: Str) -> Wish { Wish { word, plot: plot_at(address) } }

pub fn last_orders_edits() -> List<Edit> {
  [
    :paint(plot_at("C4"), :lane),
    :paint(plot_at("D4"), :lane),
    :add_shower(shower("A4", 1, :west)),
    :toggle_stamp(:stable),
    :add_wish(wish(:ale, "E4")),
    :add_wish(wish(:table, "C3")),
  ]
}

pub fn after_edits(start: Design, edits: [Edit]) -> Design {
  var current = start
  for change in edits { current = edited(current, change, Word.all) }
  current
}

// Its one stamp is STABLE, which one shower has to soak into ALE at E4 and TABLE at C3.
pub fn last_orders() -> Design { after_edits(design.blank(), last_orders_edits()) }

// A save as an earlier release wrote it, with village 1 finished in gold.
pub const old_save = `{"level_id":"first_post","journals":{"first_post":{"letters":[`
  + `{"word":"bridge","plot":23,"waits":2},{"word":"house","plot":16,"waits":3}],"waits":0}},`
  + `"fewest_letters":{"first_post":2},"accidents":["ridge"]}`

// Its house can be reached by a lane at C4, or by one at B3.
pub fn two_ways() -> Design {
  after_edits(design.blank(), [
    :toggle_stamp(:lane), :toggle_stamp(:house), :add_wish(wish(:house, "C3")),
  ])
}
