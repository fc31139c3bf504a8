import test_tabs
import ./orders { lay, steps, twelve }
import ./player { drawn_in_row, hold, open_stall, point }

fn previewed(layout: Str, stroke: Str) -> Text {
  shown = landings(lay(:low, layout), steps(stroke)[0]).map(pose => pose.piece)
  shown.map(piece => "{piece.ingredient.name} {piece.bites} {piece.square.name()}").join(", ")
}

test previewed {
  "roti 8 C3, egg 2 A1, chili 1 C5", "xC" => "roti 4 B3, roti 4 D3"
  "roti 4 A1", "xA"                       => "roti 2 A1, roti 2 B1"
  "roti 4 A1, egg 2 B2, leek 2 E1", "sB1" => "roti 4 B1"
  "roti 4 A1", "x5"                       => ""
}

test "a piece is previewed even if it will land on one that's just like it" {
  expect previewed("roti 4 A1, roti 4 C1, roti 4 E1", "sC2") == "roti 4 C1, roti 4 C1"
  expect previewed("roti 2 B3, roti 4 C3", "xC") == "roti 2 B3, roti 2 D3"
}

test "a piece is previewed just where the stroke goes on to put it" {
  griddle = twelve[11].start.after_all(twelve[11].recipe[..3])
  stroke = strokes.all[each(0..strokes.all.size)]
  played = arrange(griddle.after(stroke).pieces).map(pose => (pose.piece.ingredient, pose.at))
  expect landings(griddle, stroke).all(pose => played.has((pose.piece.ingredient, pose.at)))
}

test "the canvas previews an aimed chop or sweep, and a hinted one" with test_tabs {
  set_time_limit(120s)
  tab = open_stall()
  point(tab, "C")
  expect drawn_in_row(tab, 3) == "B3 C3 D3"
  hold(tab, "C3", "A3")
  expect drawn_in_row(tab, 3) == "A3 C3"
  tab.press("escape")
  expect drawn_in_row(tab, 3) == "C3"
  tab.press("h")
  expect drawn_in_row(tab, 3) == "B3 C3 D3"
}
