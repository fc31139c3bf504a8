import ./orders { steps }
import ./swing

test "a stroke is loudest when its blades are seen to land" {
  stroke = strokes.all[each(0..strokes.all.size)]
  expect of_stroke(stroke).max_by(one => (one.force * 100.0).to_int_clamped(0, 100))?.at
    == swing.impact
}

test "each hit of a replay is played once, at any frame rate" {
  played = steps("sC2-xC")
  frames_per_bar = each(1, 4, 6, 54)
  var heard = List<Hit>()
  for frame in -frames_per_bar..3 * frames_per_bar {
    heard.append(
      between(played, F64(frame) / F64(frames_per_bar), F64(frame + 1) / F64(frames_per_bar))
    )
  }

  expect Voice.all.map(voice => heard.count(one => one.voice == voice)) == [10, 1, 12]
  expect heard.filter(one => one.voice == :clang and one.force == 1.0).map(one => one.at)
    == [0.5, 1.5]
}
