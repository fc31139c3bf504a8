// Keeps the game in the page's address, so that it outlasts a reload and can be sent to a friend.
import browser
import router
import widgets/toasts
import ./kitchen
import ./notation
import ./orders { menu }
import ./strokes { Stroke }

pub fn order_index() -> Int? { menu.find_where(order => router.query("order") == order.id) }

pub fn played() -> List<Stroke> {
  index = order_index() else return []
  menu[index].until_served(notation.read_strokes(router.query("strokes") else "") else [])
}

task follow_game {
  restart on kitchen.order_index, kitchen.played

  router.replace("?order={kitchen.order.id}&strokes={notation.write_strokes(kitchen.played)}")
}

pub action share() {
  skip if running

  if await Clipboard.write(window.location.href) {
    toasts.show("Link copied. Whoever opens it can replay your kottu.", kind: :success)
  } else {
    toasts.show("The link couldn't be copied. It's in the address bar too.", kind: :warning)
  }
}
