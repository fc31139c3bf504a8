import ./helpers { dated }

const plain = Choice.listed(0)
const egg = Choice.listed(1)

test "a score is kept for the order that was played, and for no other" {
  var scores = Scores {}
  scores.record(egg, 5)
  scores.record(plain, 1)
  scores.record(egg, 4)
  scores.record(egg, 9)
  expect scores.fewest.map((id, count) => "{id} {count}") == ["egg 4", "plain 1"]
  expect [0, 1, 2].map(index => scores.stars(:listed(index))) == [3, 2, 0]
}

test "the first unserved order is the first gap in the twelve, if there is one" {
  var scores = Scores {}
  for index in 1..twelve.size { scores.record(:listed(index), 9) }
  expect scores.first_unserved() == 0
  scores.record(plain, 9)
  expect scores.first_unserved() is none
}

test "daily stars go by the weekday's par, and their total leaves out the twelve" {
  var scores = Scores {}
  scores.record(egg, 6)
  for date in ["2027-03-01", "2027-03-02", "2027-03-06"] { scores.record(:daily(dated(date)), 6) }
  expect dated("2027-03-01").through(dated("2027-03-06")).map(day => scores.stars(:daily(day)))
    == [1, 2, 0, 0, 0, 3]
  expect scores.daily_stars() == 6 and scores.listed_stars() == 1 and scores.first_unserved() == 0
}
