import ./orders { lay, steps }

test "the advice follows the food from raw to burned" {
  start = lay(:low, "roti 2 C3, egg 2 C3, leek 2 C3")
  expect on_griddle(start, 2) == "Still raw: roti, egg and leek."
  expect on_griddle(start.after_all(steps("xA")), 2) == "Still raw: egg."
  cooked = start.after_all(steps("xA-xA"))
  expect on_griddle(cooked, 2) == "It's all cooked. Now make 2 matching heaps."
  expect on_aim(cooked, steps("xC")[0]) == "Chop column C"
  expect on_aim(cooked, steps("xA")[0]) == "Chop column A. That will burn the leek!"
  burned = cooked.after_all(steps("xA"))
  expect on_griddle(burned, 2) == "Aiyo! Burned leek can't be served. Undo, or start over."
  expect on_aim(burned, steps("xA")[0]) == "Chop column A. That will burn the egg!"
}
