import ./daily { day_of }

test "a choice has its order's id and par" {
  listed = List.filled_by(twelve.size, index => Choice.listed(index))
  for choice in listed + List.filled_by(days.book_size, page => Choice.daily(day_of(page))) {
    expect (choice.id(), choice.par()) == (choice.order().id, choice.order().par())
  }
}
