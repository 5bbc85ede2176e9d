// The drawing for each word of the vocabulary.
import ../words { Word }
import ./buildings
import ./creatures
import ./oddities
import ./plants
import ./waters

// A word as it stands on the map, where the lanes and the water under it are drawn separately.
pub view Tile(word: Word) {
  if word.kind == :landmark and word is not :edge | :maze | :maize {
    <ellipse class="shadow" cy="29" rx="36" ry="8"/>
  }
  match word {
    :ale => <oddities.Ale/>
    :arc => <plants.Arc/>
    :arcade => <buildings.Arcade/>
    :arch => <buildings.Arch/>
    :bacon => <oddities.Bacon/>
    :beacon => <buildings.Beacon/>
    :boa => <creatures.Boa/>
    :boat => <waters.Boat/>
    :book => <oddities.Book/>
    :bride => <creatures.Bride/>
    :bridge => <buildings.Bridge/>
    :brook => <waters.Brook/>
    :bus => <oddities.Bus/>
    :bush => <plants.Bush/>
    :cow => <creatures.Cow/>
    :crow => <creatures.Crow/>
    :crowd => <creatures.Crowd/>
    :dragon => <creatures.Dragon/>
    :dragoon => <creatures.Dragoon/>
    :edge => <plants.Edge/>
    :eel => <waters.Eel/>
    :hedge => <plants.Hedge/>
    :heel => <oddities.Heel/>
    :hose => <oddities.Hose/>
    :house => <buildings.House/>
    :lane => <buildings.Pebbles/>
    :larch => <plants.Larch/>
    :maize => <plants.Maize/>
    :mars => <oddities.Mars/>
    :marsh => <waters.Marsh/>
    :maze => <plants.Maze/>
    :oat => <plants.Oat/>
    :pie => <oddities.Pie/>
    :pin => <oddities.Pin/>
    :pine => <plants.Pine/>
    :plane => <oddities.Plane/>
    :ride => <buildings.Ride/>
    :ridge => <plants.Ridge/>
    :rook => <buildings.Rook/>
    :stable => <buildings.Stable/>
    :stair => <buildings.Stair/>
    :star => <oddities.Star/>
    :steam => <waters.Spring/>
    :stem => <plants.Stem/>
    :stream => <waters.Stream/>
    :table => <oddities.Table/>
    :tale => <oddities.Tale/>
    :tea => <oddities.Tea/>
    :team => <creatures.Team/>
    :wheel => <waters.Wheel/>
  }
}

// A word by itself, on a scrap of the lane or the water that it would join.
pub view Vignette(word: Word) {
  match word.kind {
    :way | :covered_way => <path
      class="sand"
      d="M-44 -6 q22 -14 44 -8 t44 -4 v30 q-22 10 -44 4 t-44 8Z"
    />
    :water | :crossing => <path
      class="water"
      d="M-44 6 q-2 -30 30 -30 q16 4 30 0 q30 2 28 30 q0 32 -44 30 q-42 2 -44 -30Z"
    />
    :landmark => {}
  }
  <g data-drawing={word.name}><Tile word={word}/></g>
}

// A vignette to put among text, which should name it.
pub view Picture(word: Word) {
  <svg class="picture drawing" viewBox="-52 -62 104 104" aria-hidden="true">
    <Vignette word={word}/>
  </svg>
}
