// What stands on each plot, and where more may be built.
import ./grid { Plot, columns, plot_count, rows }
import ./words { Word }

// A plot's ground never changes. Listed ground has the post office or old scenery, which stays.
pub type Ground = grass | river | listed

pub data Cell { ground: Ground = :grass, tile: Word? = none }

pub data Land { cells: List<Cell>, post_office: Plot } where cells.size == plot_count

pub fn Land.tile(self, plot: Plot) -> Word? { @cells[plot].tile }
pub fn Land.ground(self, plot: Plot) -> Ground { @cells[plot].ground }

pub fn Land.is_walkable(self, plot: Plot) -> Bool {
  plot == @post_office or @tile(plot)?.kind is some(:way | :covered_way | :crossing)
}

pub fn Land.is_covered(self, plot: Plot) -> Bool {
  plot == @post_office or @tile(plot)?.kind is some(:covered_way)
}

pub fn Land.is_water(self, plot: Plot) -> Bool {
  @ground(plot) == :river or (@tile(plot) is some(word) and word.suits_water())
}

// Reads a map that's written in the source, with a line for each row and a sign for each plot.
pub fn Land.parse(map: Str) -> Land {
  lines = map.lines().map(line => line.replace(" ", ""))
  if lines.size != rows or lines.any(line => line.size != columns) {
    panic("the map's size is wrong")
  }

  signs = lines.join("")
  post_office = signs.find('P') else panic("the map has no post office")
  Land { cells: signs.bytes.map(sign => cell_for(sign)), post_office }
}

fn cell_for(sign: u8) -> Cell {
  match sign {
    '.' => Cell {}
    'P' => Cell { ground: :listed }
    '=' => Cell { tile: :lane }
    '#' => Cell { tile: :arcade }
    '~' => Cell { ground: :river }
    'H' => Cell { ground: :river, tile: :bridge }
    'o' => Cell { ground: :river, tile: :boat }
    else => Cell { ground: :listed, tile: scenery_for(sign) }
  }
}

table scenery_for(sign: u8) -> Word {
  '^'  => :ridge
  'b'  => :bush
  'e'  => :hedge
  'h'  => :house
  'l'  => :larch
  'm'  => :maize
  'p'  => :pine
  'w'  => :marsh
  else => panic("the map has an unknown sign")
}
