// Keeps the game in the page's address, so that it outlasts a reload and can be sent to a friend.
import router
import ./choices { Choice }
import ./kitchen
import ./link_form
import ./wall_clock

// The order whose game the address holds, once it holds one.
var addressed: Choice? = none

// Opening another order is a step in the browser's history, so the game that it leaves isn't lost.
task follow_game {
  restart on kitchen.choice, kitchen.played

  address = link_form.for_game(kitchen.order.id, kitchen.played)
  is_another_order = @addressed is some(choice) and choice != kitchen.choice
  @addressed = kitchen.choice
  if is_another_order { router.step(address) } else { router.replace(address) }
}

task follow_back_and_forward {
  restart on router.url

  if router.arrival != :back_forward { return }
  (choice, played) = link_form.read_revisited(router.url, wall_clock.today()) else return
  @addressed = choice
  kitchen.open_game(choice, played)
}
