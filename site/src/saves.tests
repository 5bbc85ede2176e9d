// A save holds moves, so its villages depend on the vocabulary, the maps and the choice of route.
// These tests record what the first release made of them. If one fails, the change would rebuild
// villages that players have saved, and needs a plan for those before the test is updated.
import crc
import json
import ./grid { address, plot_count }
import ./land { Land }
import ./level { Level }
import ./levels
import ./progress { Progress }
import ./words { Word }

// Several of these letters had two shortest routes, with different weather on each.
const open_country_save: [u8] = embed "golden/open_country.json"
const boat_save: [u8] = embed "golden/over_the_boat.json"

// The plots that differ from how the level began, as in "F3 ridge, D4 house".
fn changes(level: Level, land: Land) -> Text {
  var changed = List<Text>()
  for plot in 0..plot_count {
    if land.tile(plot) != level.land.tile(plot) {
      changed.push("{address(plot)} {land.tile(plot)?.name else "nothing"}")
    }
  }

  changed.join(", ")
}

test "a village that the first release saved comes back the same" {
  level = levels.named("open_country")
  game = json.decode<Progress>(open_country_save).game(level)
  expect changes(level, game.land)
    == "C1 stream, D1 cow, E1 pine, B2 lane, G2 wheel, B3 lane, C3 hedge, D3 lane, E3 larch, "
      + "F3 lane, G3 stable, F4 lane, G4 lane, H4 bride, B5 lane, F5 lane, B6 lane, C6 bridge"
  expect game.time == 114 and game.letters_sent == 18
}

test "each word soaks as it did in the first release" {
  var soakings = List<Text>()
  for word in Word.all.sorted_by(word => word.name) {
    (blue, purple) = (word.soaked(:west), word.soaked(:east))
    if blue != purple {
      soakings.push("{word.name}>{blue.name}/{purple.name}")
    } else if blue != word {
      soakings.push("{word.name}>{blue.name}")
    }
  }

  expect soakings.join(" ")
    == "arch>arc beacon>bacon boat>oat/boa bride>ride bridge>ridge/bride brook>rook/book bush>bus "
      + "crow>cow crowd>crow dragoon>dragon hedge>edge heel>eel house>hose larch>arch maize>maze "
      + "marsh>mars pine>pie/pin plane>lane ridge>ride stable>table stair>star steam>team/stem "
      + "stream>steam table>tale tale>ale team>tea wheel>heel"
}

// A checksum of all that a replay reads from a level.
fn fingerprint(level: Level) -> Text {
  var facts = "{level.land.post_office}"
  for plot in 0..plot_count {
    facts.add(" {level.land.tile(plot)?.name else "-"} {level.land.is_water(plot)}")
  }

  for shower in level.showers {
    facts.add(" {shower.start} {shower.length} {shower.wind.name}")
  }

  for wish in level.wishes { facts.add(" {wish.word.name} {wish.plot}") }
  facts.add(level.stock.map(word => word.name).sorted().join(" "))
  crc.crc32(0, facts).hex(8)
}

test "each level is filed and laid out as it was in the first release" {
  expect levels.all.map(level => "{level.id} {fingerprint(level)}") == [
    "first_post 67329291",
    "happy_accidents 9daf3814",
    "under_cover 77ae34d9",
    "keeping_pace 6c2f7792",
    "wet_wedding ff9cc4cb",
    "long_way_round c5783006",
    "roses ae8dbb17",
    "air_mail e0e57d05",
    "tea_time 06f940d5",
    "edge_of_the_world 0f847fa5",
    "open_country bbfc9235",
  ]
}

// The first release let a bridge replace the boat at E6. The letters after it have to meet the
// weather that they met then.
test "a saved letter to an old boat builds nothing, and the rest of its village is as it was" {
  level = levels.named("edge_of_the_world")
  game = json.decode<Progress>(boat_save).game(level)
  expect changes(level, game.land) == "B3 arch, D4 boa, E5 bridge"
  expect game.time == 19 and game.letters_sent == 4
}
