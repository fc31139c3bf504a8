// Says which order is meant: one of the twelve, or a date's.
import ./daily
import ./days { Day }
import ./orders { Order, menu }

pub type Choice = listed(index: Int) | daily(Day)

pub fn Choice.order(self) -> Order {
  match self {
    :listed(index) => menu[index]
    :daily(day) => daily.order_on(day)
  }
}
