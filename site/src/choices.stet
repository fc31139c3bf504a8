// Says which order is meant: one of the twelve, or a date's.
import ./daily
import ./days { Day }
import ./orders { Order, twelve }

pub type Choice = listed(index: Int) | daily(Day)

pub fn Choice.order(self) -> Order {
  match self {
    :listed(index) => twelve[index]
    :daily(day) => daily.order_on(day)
  }
}

// The id and the par are found without opening the order, so years of scores add up quickly.
pub fn Choice.id(self) -> Text {
  claim if @order() returns opened { result == opened.id }

  match self {
    :listed(index) => twelve[index].id
    :daily(day) => daily.id_of(day)
  }
}

pub fn Choice.par(self) -> Int {
  claim if self is :listed(index) { result == twelve[index].recipe.size }
  claim if self is :daily(day) { result == days.par_on(day) }

  match self {
    :listed(index) => twelve[index].par()
    :daily(day) => days.par_on(day)
  }
}
