fn meaning(x1: F64, y1: F64, x2: F64, y2: F64) -> Text {
  stroke_between(Point { x: x1, y: y1 }, Point { x: x2, y: y2 })?.describe() else "nothing"
}

test "a tap on either end of a line, or a slash along it, chops it" {
  expect meaning(244.0, each(30.0, 700.0), 250.0, each(35.0, 700.0)) == "Chop column B"
  expect meaning(700.0, 484.0, 700.0, 484.0) == "Chop row 4"
}

test "a drag sweeps onto the line where it ends" {
  expect meaning(each(30.0, 124.0), 364.0, 364.0, 300.0) == "Sweep columns A–E onto C"
  expect meaning(364.0, 364.0, 400.0, 484.0) == "Sweep rows 3–5 onto 4"
  expect meaning(364.0, 244.0, 364.0, 30.0) == "Sweep rows 1–2 onto 1"
}

test "taps on the iron or a corner, wobbles, and drags that slide away do nothing" {
  expect meaning(364.0, 364.0, 364.0, 364.0) == "nothing"
  expect meaning(30.0, 30.0, 30.0, 30.0) == "nothing"
  expect meaning(300.0, 364.0, 308.0, 364.0) == "nothing"
  expect meaning(244.0, 30.0, 364.0, 30.0) == "nothing"
  expect meaning(364.0, 364.0, 800.0, 364.0) == "nothing"
}

test "every stroke has a gesture that plays it, from anywhere in its squares" {
  stroke = strokes.all[each(0..strokes.all.size)]
  (line, reach) = (stroke.line(), stroke.reach())
  offset = each(-59.0, 0.0, 59.0)
  start = if line.index - reach >= 0 { line.index - reach } else { line.index + reach }
  along = if reach == 0 { 30.0 } else { 364.0 }
  from = Point.on(line.axis, 124.0 + 120.0 * F64(start) + offset, along)
  to = Point.on(line.axis, 124.0 + 120.0 * F64(line.index) + offset, along)
  expect stroke_between(from, to) == stroke
}
