test "each recipe serves its order, on its last stroke and no sooner" {
  order = menu[each(0..menu.size)]
  for count in 0..=order.par() {
    expect order.is_served_by(order.recipe[..count]) == (count == order.par())
  }
}

test "a served heap holds just the shares that its order lists" {
  order = menu[each(0..menu.size)]
  for heap in servings.heaps(order.start.after_all(order.recipe).pieces) {
    expect order.shares().all(share => amount(heap.pieces, share.ingredient) == share.bites)
    expect heap.pieces.sum(piece => piece.bites) == order.shares().sum(share => share.bites)
  }
}

test "no two orders share an id" { expect Set.of(menu.map(order => order.id)).size == menu.size }

test "par earns three stars, and two strokes more still earn two" {
  expect [2, 3, 4, 5, 50].map(count => menu[1].stars_for(count)) == [3, 2, 2, 1, 1]
}
