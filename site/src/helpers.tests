import time { Date }
import ./days { Day }
import ./grid { Flame }
import ./griddle { Griddle }
import ./notation { read_pieces, read_strokes }
import ./strokes { Stroke }

pub fn laid(pieces: Str, flame: Flame = :low) -> Griddle {
  Griddle(flame, read_pieces(pieces) else panic("the test's pieces are misspelled"))
}

pub fn moves(text: Str) -> List<Stroke> {
  read_strokes(text) else panic("the test's strokes are misspelled")
}

pub fn dated(text: Str) -> Day { Date.parse(text) else panic("the test's date is misspelled") }
