import ./grid { squares }
import ./orders { lay, steps }

fn play(layout: Str, played: Str) -> Text {
  left = lay(:low, layout).after_all(steps(played)).pieces
  left.map(piece => "{piece.ingredient.name} {piece.bites} {piece.square.name()}").join(", ")
}

fn heats(layout: Str, played: Str) -> List<Int> {
  lay(:low, layout).after_all(steps(played)).pieces.map(piece => piece.heat)
}

test "a chop halves what's on its line, and the halves fall on either side" {
  expect play("roti 8 B2, egg 2 E2, leek 4 B3", "x2")
    == "roti 4 B1, roti 4 B3, egg 1 E1, egg 1 E3, leek 4 B3"
  expect play("roti 4 B2", "xB") == "roti 2 A2, roti 2 C2"
}

test "the rim keeps a half from falling off" {
  expect play("roti 4 A1", "xA") == "roti 2 A1, roti 2 B1"
  expect play("roti 4 E5", "x5") == "roti 2 E4, roti 2 E5"
}

test "a single bite stays where it is under a chop" {
  expect play("chili 1 B2", "x2-xB") == "chili 1 B2"
}

test "a sweep piles up what's between the blades, and nothing else" {
  expect play("roti 4 A1, egg 2 C1, leek 1 C4, chili 1 D1", "sB1")
    == "roti 4 B1, egg 2 B1, leek 1 B4, chili 1 D1"
  expect play("roti 4 A1, egg 2 D2", "s53") == "roti 4 A1, egg 2 D5"
}

test "a piece cooks where it rests after the stroke" {
  expect heats("roti 4 B3, egg 2 B2", "sC1") == [1, 0]
  expect heats("roti 4 C3", "xC") == [0, 0]
  expect heats("roti 4 C3", "xA-xA-xC") == [2, 2]
}

test "each flame heats its own squares" {
  hot = Flame.all.map(flame => squares.filter(it => flame.heats(it)).map(it => it.name()).join(" "))
  expect hot == ["C3", "C2 B3 C3 D3 C4", "B2 C2 D2 B3 C3 D3 B4 C4 D4"]
}
