// A way to finish each commission in par, by following its hint.
import ../words { Word }

pub data Move { waits: Int, word: Word, address: Text }

pub fn moves(level_id: Str) -> List<Move> { written(level_id).split(',').list().map(parse) }

// Each move is the number of waits, the word to post and its address.
table written(level_id: Str) -> Str {
  "first_post"        => "2 bridge F3, 3 house H2"
  "happy_accidents"   => "4 beacon D1, 0 beacon H4, 0 stream E5"
  "under_cover"       => "0 maize H2, 0 arcade E3, 0 house C1, 0 maize F1"
  "keeping_pace"      => "2 stable B2, 0 stable E5, 0 lane D3, 0 lane D2, 3 stable E2"
  "wet_wedding"       => "5 bridge D1, 3 pine H2, 0 crowd E4, 0 lane D4, 0 bridge B2"
  "long_way_round"    => "0 dragoon H5, 0 hedge C4, 4 dragoon I4, 7 bush G5"
  "roses"             => "0 larch B2, 0 larch E4, 0 larch E3, 0 larch E1, 0 house H2"
  "air_mail"          => "5 plane C3, 1 plane C2, 1 plane D2, 2 plane D1, 0 plane E2, 0 stair F2, 0 plane E3, 0 marsh E4"
  "tea_time"          => "0 brook D1, 3 stream G2, 0 brook E6, 0 lane G3, 2 hedge F4, 6 stream H4"
  "edge_of_the_world" => "5 boat D4, 0 larch B3, 2 bridge E2, 1 crowd G1, 0 wheel E3, 0 hedge H4"
  else                => panic("this level has no solution")
}

fn parse(move: Str) -> Move {
  [waits, word, address] = move.words().list() else panic("a move has three parts")
  Move {
    waits: waits.to_int() else panic("that isn't a number"),
    word: Word.from_name(word) else panic("that isn't a word"),
    address,
  }
}
