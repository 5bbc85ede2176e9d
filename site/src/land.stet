// What stands on each plot, and where more may be built.
import ./grid { Plot, columns, plot_count, rows }
import ./words { Word }

// A plot's ground never changes.
pub type Ground = grass | river

// A listed plot has the post office or old scenery, which stays.
pub data Cell { ground: Ground = :grass, tile: Word? = none, is_listed: Bool = false }

pub data Land { cells: List<Cell>, post_office: Plot } where cells.size == plot_count

pub fn Land.tile(self, plot: Plot) -> Word? { @cells[plot].tile }
pub fn Land.ground(self, plot: Plot) -> Ground { @cells[plot].ground }
pub fn Land.is_listed(self, plot: Plot) -> Bool { @cells[plot].is_listed }

pub fn Land.is_walkable(self, plot: Plot) -> Bool {
  claim result
    == (plot == @post_office or @cells[plot].tile is some(:lane | :arcade | :arch | :bridge))

  plot == @post_office or @tile(plot)?.kind is some(:way | :covered_way | :crossing)
}

pub fn Land.is_covered(self, plot: Plot) -> Bool {
  claim result == (plot == @post_office or @cells[plot].tile is some(:arcade | :arch))

  plot == @post_office or @tile(plot)?.kind is some(:covered_way)
}

pub fn Land.is_water(self, plot: Plot) -> Bool {
  @ground(plot) == :river or (@tile(plot) is some(word) and word.suits_water())
}

// On a map as it's first found, the scenery is the post office and every tile that isn't a way.
pub fn Land.is_scenery(self, plot: Plot) -> Bool {
  plot == @post_office
    or (@cells[plot].tile is some(word) and word is not :lane | :arcade | :bridge)
}

pub fn Land.is_scenery_listed(self) -> Bool {
  claim result == every plot: Plot { not @is_scenery(plot) or @cells[plot].is_listed }

  for plot in 0..plot_count {
    if @is_scenery(plot) and not @is_listed(plot) { return false }
  }

  true
}

// The lands differ on this one plot at most, and the carrier can't walk there in either.
pub spec fn is_redecorated(before: Land, plot: Plot, after: Land) -> Bool {
  after.post_office == before.post_office
    and not before.is_walkable(plot)
    and not after.is_walkable(plot)
    and every other: Plot { other == plot or after.cells[other] == before.cells[other] }
}

// Reads a map that's written in the source, with a line for each row and a sign for each plot.
pub fn Land.parse(map: Str) -> Land {
  lines = map.lines().map(line => line.replace(" ", ""))
  if lines.size != rows or lines.any(line => line.size != columns) {
    panic("the map's size is wrong")
  }

  signs = lines.join("")
  post_office = signs.find('P') else panic("the map has no post office")
  Land { cells: signs.bytes.map(sign => cell_for(sign)), post_office }
}

fn cell_for(sign: u8) -> Cell {
  match sign {
    '.' => Cell {}
    'P' => Cell { is_listed: true }
    '=' => Cell { tile: :lane }
    '#' => Cell { tile: :arcade }
    '~' => Cell { ground: :river }
    'H' => Cell { ground: :river, tile: :bridge }
    'o' => Cell { ground: :river, tile: :boat, is_listed: true }
    else => Cell { tile: scenery_for(sign), is_listed: true }
  }
}

table scenery_for(sign: u8) -> Word {
  '^'  => :ridge
  'b'  => :bush
  'e'  => :hedge
  'h'  => :house
  'l'  => :larch
  'm'  => :maize
  'p'  => :pine
  'w'  => :marsh
  else => panic("the map has an unknown sign")
}
