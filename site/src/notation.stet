// A short way to write pieces and strokes.
import ./food { Bites, Ingredient }
import ./grid { lines, squares }
import ./pieces { Piece }
import ./strokes { Reach, Stroke }

// Reads raw pieces, such as "roti 4 C3, egg 2 A1".
pub fn read_pieces(text: Str) -> List<Piece>? {
  var found = List<Piece>()
  for entry in text.split(',') {
    [name, bites, place] = entry.words().list() else return none
    found.push(Piece {
      ingredient: try Ingredient.from_name(name),
      bites: try Bites.of(try bites.to_int()),
      square: try squares.first_where(square => square.name() == place),
    })
  }

  found
}

// Reads strokes, such as "xC-s32". There "xC" chops column C, and "s32" sweeps onto row 3 from two
// rows away.
pub fn read_strokes(text: Str) -> List<Stroke>? {
  words = text.split('-').list()
  found = read_until_unknown(words)
  if found.size == words.size { found } else { none }
}

// Reads a stroke from each word, and stops at the first that isn't one.
pub fn read_until_unknown(words: [Str]) -> List<Stroke> {
  var found = List<Stroke>()
  for word in words {
    found.push(strokes.all.first_where(stroke => write_stroke(stroke) == word) else break)
  }

  found
}

pub fn write_strokes(played: [Stroke]) -> Text { played.map(write_stroke).join("-") }

pub fn write_stroke(stroke: Stroke) -> Text {
  match stroke {
    :chop(line) => "x{line.mark()}"
    :sweep(line, reach) => "s{line.mark()}{reach}"
  }
}
