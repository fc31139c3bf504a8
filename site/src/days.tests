import ./helpers { dated }

test "par rises from 3 on Monday to 6 at the weekend" {
  week = dated("2027-03-01").through(dated("2027-03-07"))
  expect week.map(day => par_on(day)) == [3, 4, 4, 5, 5, 6, 6]
}

test "the book begins on 1 January 2027, and begins again after three years" {
  pages = ["2027-01-01", "2027-01-02", "2030-01-03", "2030-01-04"].map(day => page_of(dated(day)))
  expect pages == [0, 1, 1098, 0]
}

expect in_words(dated("2027-03-01")) == "1 March 2027"
expect with_weekday(dated("2028-12-31")) == "Sunday 31 December 2028"
