test "a score is kept for the order that was played, and for no other" {
  var scores = Scores {}
  scores.record("egg", 5)
  scores.record("plain", 1)
  scores.record("egg", 4)
  scores.record("egg", 9)
  expect scores.fewest.map((id, count) => "{id} {count}") == ["egg 4", "plain 1"]
  expect menu[..3].map(order => scores.stars(order)) == [3, 2, 0]
}

test "the first unserved order is the first gap in the menu, if there is one" {
  var scores = Scores {}
  for order in menu[1..] { scores.record(order.id, 9) }
  expect scores.first_unserved() == 0
  scores.record("plain", 9)
  expect scores.first_unserved() is none
}
