import ./orders { twelve }

test "each stroke has its own bar, on the griddle that the strokes before it left" {
  (start, played) = (twelve[1].start, twelve[1].recipe)
  swings = [-0.5, 0.25, 1.5, 2.0].map(position => Replay { start, played, position }.swing())
  expect swings[0] == Swing { before: start, stroke: played[0], progress: 0.0 }
  expect swings[1] == Swing { before: start, stroke: played[0], progress: 0.25 }
  expect swings[2] == Swing { before: start.after(played[0]), stroke: played[1], progress: 0.5 }
  expect swings[3] is none
}

test "a replay begins with the count-in's first drumbeat" {
  opening = Replay { start: twelve[0].start, played: twelve[0].recipe }.hits_until(-1.0)
  expect opening.map(hit => (hit.at, hit.voice)) == [(-1.0, :drum)]
}
