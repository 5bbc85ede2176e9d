import ./levels
import ./testing/samples { after_edits, last_orders, shower, wish }

fn refusal(design: Design, change: Edit) -> Fault? {
  _ = edited(design, change, Word.all) catch fault { return fault }
  none
}

test "a new village is grass, with a post office at B4" {
  expect blank().land() == Land.parse("""
    . . . . . . . . .
    . . . . . . . . .
    . . . . . . . . .
    . P . . . . . . .
    . . . . . . . . .
    . . . . . . . . .
    """)
}

test "a copy of any village starts just as that village does" {
  for level in levels.all {
    copied = of_level(level)
    expect copied.land() == level.land and copied.showers == level.showers
    expect copied.stock == level.stock and copied.wishes == level.wishes
  }
}

test "the scenery that a maker can place is just the ten villages' kinds" {
  scenery = levels.all[..10].flat_map(level => level.land.cells.filter(cell => cell.is_listed))
  for word in Word.all {
    expect scenery.any(cell => cell.tile == word)
      == Patch.all.any(patch => patch.is_scenery and patch.tile == word)
  }
}

test "each edit that would break a rule is refused, with its own reason" {
  design = after_edits(last_orders(), [:paint(plot_at("A1"), :river), :paint(plot_at("A2"), :pine)])
  cases: List<(Edit, Fault)> = [
    (:add_shower(shower("F4", 2, :east)), :second_shower),
    (:add_wish(wish(:house, "B4")), :wish_on_post_office),
    (:add_wish(wish(:lane, "C4")), :wish_already_built),
    (:add_wish(wish(:house, "A2")), :wish_on_scenery),
    (:add_wish(wish(:house, "E4")), :wishes_share_plot),
    (:paint(plot_at("E4"), :pine), :wish_on_scenery),
    (:paint(plot_at("B4"), :river), :under_post_office),
    (:paint(plot_at("B4"), :grass), :under_post_office),
    (:paint(plot_at("B1"), :bridge), :needs_river),
    (:paint(plot_at("B1"), :boat), :needs_river),
    (:paint(plot_at("A1"), :marsh), :needs_grass),
    (:move_post_office(plot_at("A1")), :needs_grass),
    (:move_post_office(plot_at("E4")), :wish_on_post_office),
    (:toggle_stamp(:ale), :not_a_stamp),
  ]
  for (change, fault) in cases { expect refusal(design, change) == fault }
}

test "a tile can't be painted under a blueprint for itself, though another way can" {
  design = after_edits(blank(), [:add_wish(wish(:lane, "A1"))])
  expect refusal(design, :paint(0, :lane)) == :wish_already_built
  expect refusal(design, :paint(0, :arcade)) is none and refusal(design, :paint(0, :river)) is none
}

test "an eighth blueprint is taken, and a ninth refused" {
  design = after_edits(blank(), List.filled_by(8, plot => Edit.add_wish(Wish { word: :pie, plot })))
  expect design.wishes.size == 8
  expect refusal(design, :add_wish(wish(:pie, "I6"))) == :too_many_wishes
}

test "a copy keeps blueprints that aren't in the album, but can't gain one" {
  design = last_orders()
  expect edited(design, :paint(0, :pine), []).wishes == design.wishes
  expect edited(design, :add_wish(wish(:ale, "A1")), [:table]) fails :not_in_album
}

test "moving the post office leaves grass behind, and takes the place of what was there" {
  land = after_edits(last_orders(), [:move_post_office(plot_at("C4"))]).land()
  expect land.post_office == plot_at("C4") and land.cells[plot_at("C4")] == Cell { is_listed: true }
  expect land.cells[plot_at("B4")] == Cell {}
}

test "a shower is changed or removed without touching the other rows" {
  (first, second) = (shower("C1", 3, :east), shower("I4", 9, :east))
  design = after_edits(last_orders(), [:add_shower(first), :change_shower(second)])
  expect design.showers == [second, first]
  expect after_edits(design, [:remove_shower(second)]).showers == [first]
}

test "after any edits, a copy of the village is the village" (edits: List<Edit>) {
  var design = blank()
  for change in edits {
    design = edited(design, change, Word.all) catch _ { continue }
  }

  level = Level {
    ..levels.named("first_post"),
    land: design.land(),
    showers: design.showers,
    stock: design.stock,
    wishes: design.wishes,
  }

  expect of_level(level) == design
}
