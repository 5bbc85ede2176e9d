// The drawing for each word of the vocabulary.
import ../words { Word }
import ./buildings
import ./plants

// A word as it stands on the map, where the lanes and the water under it are drawn separately.
pub view Tile(word: Word) {
  if word.kind == :landmark and word is not :edge | :maze | :maize {
    <ellipse class="shadow" cy="29" rx="36" ry="8"/>
  }
  match word {
    :arc => <plants.Arc/>
    :arcade => <buildings.Arcade/>
    :arch => <buildings.Arch/>
    :beacon => <buildings.Beacon/>
    :bridge => <buildings.Bridge/>
    :bush => <plants.Bush/>
    :edge => <plants.Edge/>
    :hedge => <plants.Hedge/>
    :house => <buildings.House/>
    :larch => <plants.Larch/>
    :maize => <plants.Maize/>
    :maze => <plants.Maze/>
    :oat => <plants.Oat/>
    :pine => <plants.Pine/>
    :ride => <buildings.Ride/>
    :ridge => <plants.Ridge/>
    :rook => <buildings.Rook/>
    :stable => <buildings.Stable/>
    :stair => <buildings.Stair/>
    :stem => <plants.Stem/>
    else => <g></g>
  }
}

// A word by itself, on a scrap of the lane or the water that it would join.
pub view Vignette(word: Word) {
  match word.kind {
    :way | :covered_way => <path
      class="sand"
      d="M-44 -6 q22 -14 44 -8 t44 -4 v30 q-22 10 -44 4 t-44 8Z"
    />
    :water | :crossing => <path
      class="water"
      d="M-44 6 q-2 -30 30 -30 q16 4 30 0 q30 2 28 30 q0 32 -44 30 q-42 2 -44 -30Z"
    />
    :landmark => {}
  }
  <Tile word={word}/>
}

// A vignette to put among text, which should name it.
pub view Picture(word: Word) {
  <svg class="picture drawing" viewBox="-52 -62 104 104" aria-hidden="true">
    <Vignette word={word}/>
  </svg>
}
