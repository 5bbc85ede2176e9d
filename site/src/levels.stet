// The ten commissions, and the open country. `Land.parse` says what the signs on a map mean.
import ./grid { plot_at }
import ./land { Land }
import ./level { Level, Wish }
import ./weather { Shower }
import ./words { Wind, Word }

pub const all: List<Level> = [
  first_post,
  happy_accidents,
  under_cover,
  keeping_pace,
  wet_wedding,
  long_way_round,
  roses,
  air_mail,
  tea_time,
  edge_of_the_world,
  open_country,
]

// A saved game may name a level that this version doesn't have, and then gets the first.
pub fn named(id: Str) -> Level { all.first_where(level => level.id == id) else first_post }

pub fn after(id: Str) -> Level? { all.get((try all.find_where(level => level.id == id)) + 1) }

pub fn heading(level: Level) -> Text {
  index = all.find_where(other => other.id == level.id) else return level.title
  if level.is_free_play() { level.title } else { "{index + 1}. {level.title}" }
}

fn shower(start: Str, length: Int, wind: Wind) -> Shower {
  Shower { start: plot_at(start), length, wind }
}

fn wish(word: Word, plot: Str) -> Wish { Wish { word, plot: plot_at(plot) } }

const first_post = Level {
  id: "first_post",
  title: "First post",
  brief: "Post a word, and the builder makes whatever it says when it arrives. Rain washes "
    + "letters off, so it can pay to wait.",
  hint: "Wait until the letter will arrive as BRIDGE. Then the carrier can cross the river.",
  land: Land.parse("""
    p p . . . ~ . l p
    p . . h . ~ . . .
    . . = = = ~ = = .
    b . = . . ~ ~ . .
    . P = = m m ~ . b
    . . h . m m o . l
    """),
  showers: [shower("I4", 3, :west), shower("H2", 2, :west)],
  stock: [:bridge, :house],
  wishes: [wish(:bridge, "F3"), wish(:house, "H2")],
  par: 2,
}

const happy_accidents = Level {
  id: "happy_accidents",
  title: "Happy accidents",
  brief: "The harbour wants bacon, and we don't stock it. You'll have to get a letter wet.",
  hint: "Address BEACON to the plot for bacon, and wait until a shower will meet the carrier.",
  land: Land.parse("""
    p . h . . . . ~ ~
    . . = = = = . ~ ~
    h P = b . = . o ~
    . . = . . = = . ~
    l . = = . . . ~ ~
    l p . . ~ ~ ~ ~ ~
    """),
  showers: [shower("E2", 2, :west), shower("B4", 2, :west)],
  stock: [:beacon, :stream],
  wishes: [wish(:beacon, "H4"), wish(:bacon, "D1"), wish(:steam, "E5")],
  par: 3,
}

const under_cover = Level {
  id: "under_cover",
  title: "Under cover",
  brief: "It never stops raining along row 3. An arcade keeps the mail dry, for better or "
    + "worse.",
  hint: "You can build an arcade over a lane. Send for the maze first, while the lane is "
    + "still wet.",
  land: Land.parse("""
    p . . . . . . l l
    . . = = = = = . p
    e e e . = . e e e
    . . . . = . . . .
    . h P = = = h . ~
    p . . b . . . ~ ~
    """),
  showers: [shower("A3", 9, :west), shower("C1", 2, :west)],
  stock: [:arcade, :lane, :house, :maize],
  wishes: [wish(:house, "C1"), wish(:maze, "H2"), wish(:maize, "F1")],
  par: 4,
}

const keeping_pace = Level {
  id: "keeping_pace",
  title: "Keeping pace",
  brief: "Showers drift as fast as the carrier walks. Go along with one, and every step is a "
    + "soaking.",
  hint: "Ale takes three soakings. Lay lanes so that the carrier walks east for three plots "
    + "of row 3.",
  land: Land.parse("""
    ^ ^ ^ . . p p . .
    . . . . . . . . l
    . = = . . . . . .
    . = h b . . ~ ~ .
    . P = = . ~ ~ o .
    . . h . . . ~ . p
    """),
  showers: [shower("F3", 2, :west), shower("H5", 2, :west)],
  stock: [:stable, :lane],
  wishes: [wish(:stable, "E5"), wish(:table, "B2"), wish(:ale, "E2")],
  par: 5,
}

const wet_wedding = Level {
  id: "wet_wedding",
  title: "A wet wedding",
  brief: "Purple showers come from the east, and wash a word from its other end.",
  hint: "A bride takes one purple soaking. For the ride, lay a lane that adds a second.",
  land: Land.parse("""
    l . . . h . . . p
    . . = = = = = . .
    . . = . b . = . .
    . . = . . . = . .
    h . = = P = = . h
    ~ ~ ~ . . . ~ ~ ~
    """),
  showers: [shower("E3", 2, :west), shower("B4", 2, :east)],
  stock: [:bridge, :pine, :crowd, :lane],
  wishes: [wish(:bride, "D1"), wish(:pie, "H2"), wish(:ride, "B2"), wish(:crowd, "E4")],
  par: 5,
}

const long_way_round = Level {
  id: "long_way_round",
  title: "The long way round",
  brief: "The carrier always takes the shortest route, and here that's bone dry. We were "
    + "promised a dragon.",
  hint: "Post the dragoon while the route is dry. Then close the arcade by building a hedge "
    + "on it.",
  land: Land.parse("""
    ^ ^ . . . . . ^ ^
    . = = = = = = . ^
    . = . p p . = . .
    h P # # # # = = .
    . . . ~ ~ . . . h
    p . ~ ~ o ~ . b .
    """),
  showers: [shower("E2", 2, :west)],
  stock: [:dragoon, :hedge, :bush],
  wishes: [wish(:dragon, "I4"), wish(:dragoon, "H5"), wish(:bus, "G5")],
  par: 4,
}

const roses = Level {
  id: "roses",
  title: "Roses round the door",
  brief: "Two rows of endless rain, and the arcades have sold out. We do have plenty of "
    + "larches.",
  hint: "An arch is a covered lane. Get the arc first, then roof the wet lane from its near "
    + "end.",
  land: Land.parse("""
    p . . . . . . . p
    . . = = = = = . .
    ~ ~ ~ . = . ~ ~ ~
    . . e e = e e . .
    . h . . = = P . .
    l l . . . . . h .
    """),
  showers: [shower("A3", 9, :west), shower("A4", 9, :east)],
  stock: [:larch, :house, :lane],
  wishes: [wish(:arc, "B2"), wish(:larch, "E1"), wish(:house, "H2")],
  par: 5,
}

const air_mail = Level {
  id: "air_mail",
  title: "Air mail",
  brief: "We have no lanes in stock, and rather too many planes.",
  hint: "Any soaking turns PLANE into LANE. Time the one for D1 to slip between the showers.",
  land: Land.parse("""
    p p . . ^ ^ . . .
    . . . . . . . . .
    h . . . . . . p .
    P = = . . . . . .
    . . = . w w . . l
    b . h . w ~ ~ . l
    """),
  showers: [shower("C3", 2, :west), shower("G2", 3, :east)],
  stock: [:plane, :stair, :marsh],
  wishes: [wish(:star, "F2"), wish(:mars, "E4"), wish(:plane, "D1")],
  par: 8,
}

const tea_time = Level {
  id: "tea_time",
  title: "Tea time",
  brief: "A stream can be a stem or a pot of tea. It all depends on which shower comes second.",
  hint: "Tea takes three soakings, and a blue one second. Lay a lane at G3, and close the one"
    + " at F4.",
  land: Land.parse("""
    l . . . . . . . p
    . . = = = = . . .
    . h = . b = . . .
    . P = . . = = . .
    . . = = = = . ~ ~
    m m . . . . ~ ~ o
    """),
  showers: [shower("D2", 2, :east), shower("A3", 2, :west), shower("F5", 2, :east)],
  stock: [:stream, :brook, :lane, :hedge],
  wishes: [wish(:tea, "H4"), wish(:stem, "G2"), wish(:rook, "D1"), wish(:book, "E6")],
  par: 6,
}

const edge_of_the_world = Level {
  id: "edge_of_the_world",
  title: "The edge of the world",
  brief: "The last village on the map has one of every problem. Good luck.",
  hint: "Nothing crosses row 3 dry until it has a roof. After that, try a bridge at E2.",
  land: Land.parse("""
    p . . . ~ . . ^ ^
    . = = = ~ = = . .
    . = . . ~ . = . .
    h = . . ~ . = . .
    . P = = ~ . . . .
    l . h . o . . p .
    """),
  showers: [shower("A3", 9, :west), shower("C4", 2, :east), shower("F2", 2, :west)],
  stock: [:bridge, :lane, :larch, :hedge, :wheel, :boat, :crowd],
  wishes: [wish(:edge, "H4"), wish(:eel, "E3"), wish(:boa, "D4"), wish(:cow, "G1")],
  par: 6,
}

const open_country = Level {
  id: "open_country",
  title: "Open country",
  brief: "No plans, and every word in stock. Build what you like, and see what the rain adds "
    + "to your album.",
  hint: "The album shows which words have something hidden in them. Some take two or three "
    + "soakings.",
  land: Land.parse("""
    p . . . . . . ~ .
    . . = = = = . ~ .
    . . = . . . . ~ ~
    . P = . . . . . ~
    . . = = = . . . ~
    . . . . . . . ~ ~
    """),
  showers: [shower("B2", 3, :west), shower("G5", 3, :east)],
  stock: Word.all.filter(word => word.is_stocked),
  wishes: [],
  par: none,
}
