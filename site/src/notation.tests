test "every stroke reads back as it was written" {
  expect strokes.all.size == 42
  expect read_strokes(write_strokes(strokes.all)) == strokes.all
}

test "misspelled strokes and pieces are refused" {
  expect read_strokes(each("", "xF", "sC0", "sC3", "xA-", "xA xB")) is none
  expect read_pieces(each("", "roti 3 A1", "rice 2 A1", "roti 2 A6", "roti 2")) is none
}

test "a stroke is described by the lines that it touches" {
  described = read_strokes("x4-sC1-s23")?.map(stroke => stroke.describe())
  expect described == ["Chop row 4", "Sweep columns B–D onto C", "Sweep rows 1–5 onto 2"]
}
