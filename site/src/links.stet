// Keeps the game in the page's address, so that it outlasts a reload and can be sent to a friend.
import browser
import router
import widgets/toasts
import ./kitchen
import ./notation
import ./orders { menu }
import ./strokes { Stroke }

pub fn order_index() -> Int? { menu.find_where(order => router.query("order") == order.id) }

pub fn played() -> List<Stroke> {
  index = order_index() else return []
  menu[index].until_served(notation.read_strokes(router.query("strokes") else "") else [])
}

// Opening another order is a step in the browser's history, so the game that it leaves isn't lost.
task follow_game {
  restart on kitchen.order_index, kitchen.played

  address: Href = "?order={kitchen.order.id}&strokes={notation.write_strokes(kitchen.played)}"
  is_another_order = order_index() is some(index) and index != kitchen.order_index
  if is_another_order { router.step(address) } else { router.replace(address) }
}

task follow_back_and_forward {
  restart on router.url

  if router.arrival == :back_forward and order_index() is some(index) {
    kitchen.open_game(index, played())
  }
}

pub action share() {
  skip if running

  if await Clipboard.write(window.location.href) {
    toasts.show("Link copied. Whoever opens it can replay your kottu.", kind: :success)
  } else {
    toasts.show("The link couldn't be copied. It's in the address bar too.", kind: :warning)
  }
}
