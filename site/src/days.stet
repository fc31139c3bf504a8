// The dates that have a daily order, and how hard each one's is.
import time { Date }

pub type Day = Date where it.year >= 2027

pub const first_day: Day = Date { year: 2027, month: 1, day: 1 }

// The book of daily orders starts again after this many days. That's a whole number of weeks, so
// each page stays on its day of the week.
pub const book_size = 157 * 7

pub const weekday_names = [
  "Monday", "Tuesday", "Wednesday", "Thursday", "Friday", "Saturday", "Sunday",
]

pub fn par_on(day: Day) -> Int {
  claim result == [3, 4, 4, 5, 5, 6, 6][day.weekday() - 1]

  match day.weekday() {
    1 => 3
    2 | 3 => 4
    4 | 5 => 5
    else => 6
  }
}

// As in "1 March 2027". The page is in English, so this is too, whatever the browser's language.
pub fn in_words(date: Date) -> Text { "{date.day} {month_in_words(date)}" }

pub fn month_in_words(date: Date) -> Text { "{time.month_names[date.month - 1]} {date.year}" }

pub fn with_weekday(date: Date) -> Text { "{weekday_names[date.weekday() - 1]} {in_words(date)}" }

pub fn page_of(day: Day) -> Int {
  claim 0 <= result < book_size

  time.days_between(first_day, day).floor_mod(book_size)
}

// Three years are never more than 1,096 days.
pub proof fn no_page_comes_twice_in_three_years(earlier: Day, later: Day) {
  claim if 1 <= time.days_between(earlier, later) <= 1096 { page_of(earlier) != page_of(later) }
}

// So a par that's right for a page's first date is right for all of its dates.
pub proof fn a_page_keeps_its_par(one: Day, other: Day) {
  claim if page_of(one) == page_of(other) { par_on(one) == par_on(other) }
}
