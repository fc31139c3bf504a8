// The days whose order was served in time, and the streak that they make.
import json { Json }
import time { Date }

// A day is kept as its number, counting from 1 January 1970.
pub data CountedDays { numbers: Set<Int> = Set() }
CountedDays is Json

pub fn CountedDays.record_serving(edit self, order_date: Date, today: Date) {
  spec day = order_date.day_number()
  claim @numbers.has(day) == (today.day_number() <= day or (old @numbers).has(day))

  // Playing again never costs anyone a day, and serving one order counts for no other.
  claim every before in old @numbers { @numbers.has(before) }
  claim every now in @numbers { now == day or (old @numbers).has(now) }

  if time.days_between(today, order_date) >= 0 { _ = @numbers.add(order_date.day_number()) }
}

pub fn CountedDays.streak(self, today: Date) -> Int {
  spec end = today.day_number() - (if @numbers.has(today.day_number()) { 0 } else { 1 })
  claim result >= 0 and every day in end - result + 1..=end { @numbers.has(day) }
  claim not @numbers.has(end - result)

  var last: Int = today.day_number()
  if not @numbers.has(last) { last -= 1 }
  var length = 0
  while @numbers.has(last - length) { length += 1 }
  length
}
