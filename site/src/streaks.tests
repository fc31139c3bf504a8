import ./helpers { dated }

// The streak on a day, after serving each order on the day that's paired with it.
fn streak_after(servings: [(Str, Str)], today: Str) -> Int {
  var counted = CountedDays {}
  for (order, served_on) in servings { counted.record_serving(dated(order), dated(served_on)) }
  counted.streak(dated(today))
}

test "a streak runs over the end of a month, a leap day and a year, in any order" {
  run = each(["2028-03-01", "2028-02-28", "2028-02-29"], ["2028-01-01", "2027-12-31", "2027-12-30"])
  expect streak_after(run.map(day => (day, day)), run[0]) == 3
}

test "a streak lasts until a whole day has been missed" {
  served = [("2027-03-01", "2027-03-01"), ("2027-03-02", "2027-03-02")]
  later = ["2027-03-02", "2027-03-03", "2027-03-04", "9999-12-31"]
  expect later.map(today => streak_after(served, today)) == [2, 2, 0, 0]
  expect streak_after([], "2027-01-01") == 0
}

test "tomorrow's order counts once tomorrow comes, and yesterday's doesn't count" {
  early = [("2027-03-02", "2027-03-01")]
  expect streak_after(early, "2027-03-01") == 0 and streak_after(early, "2027-03-02") == 1
  expect streak_after([("2027-03-01", "2027-03-02")], "2027-03-02") == 0
}
