import ./helpers { dated }

test "a score is kept for the order that was played, and for no other" {
  var scores = Scores {}
  scores.record("egg", 5)
  scores.record("plain", 1)
  scores.record("egg", 4)
  scores.record("egg", 9)
  expect scores.fewest.map((id, count) => "{id} {count}") == ["egg 4", "plain 1"]
  expect menu[..3].map(order => scores.stars(order)) == [3, 2, 0]
}

test "the first unserved order is the first gap in the menu, if there is one" {
  var scores = Scores {}
  for order in menu[1..] { scores.record(order.id, 9) }
  expect scores.first_unserved() == 0
  scores.record("plain", 9)
  expect scores.first_unserved() is none
}

test "daily stars go by the weekday's par, and their total leaves out the twelve" {
  var scores = Scores {}
  for id in ["egg", "2027-03-01", "2027-03-02", "2027-03-06"] { scores.record(id, 6) }
  expect dated("2027-03-01").through(dated("2027-03-06")).map(day => scores.stars_on(day))
    == [1, 2, 0, 0, 0, 3]
  expect scores.daily_stars() == 6 and scores.first_unserved() == 0
}
