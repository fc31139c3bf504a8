import ./orders { twelve }

test "par earns three stars, and two strokes more still earn two" {
  expect [2, 3, 4, 5, 50].map(count => earned(twelve[1].par(), count)) == [3, 2, 2, 1, 1]
}

expect [0, 1, 2, 3].map(row) == ["☆☆☆", "★☆☆", "★★☆", "★★★"]
