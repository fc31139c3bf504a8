// Keeps the game in the page's address, so that it outlasts a reload and can be sent to a friend.
import router
import ./choices { Choice }
import ./kitchen
import ./link_form { Link }
import ./wall_clock

// The link that the page was opened with, before the address is made to hold the game.
pub var opened = link_form.read_address(router.url, wall_clock.today())

// It never times out, since a link is often opened in a tab that's read later.
pub var open_notice = notice_for(@opened)

// The order whose game the address holds, once it holds one.
var addressed: Choice? = none

fn notice_for(link: Link) -> Text? {
  kept = link.played.size.with_noun("stroke was", "strokes were")
  match try link.damage {
    :unknown_order => "That link's order isn't on the menu, so here's another."
    :not_ready => "That link's order isn't ready yet, so here's another."
    :unreadable_stroke => "That link was damaged. {kept} kept."
  }
}

pub fn dismiss_notice() { @open_notice = none }

// The notice is about the order that the page opened with.
task drop_stale_notice {
  first = kitchen.choice
  await until kitchen.choice != first
  dismiss_notice()
}

// Opening another order is a step in the browser's history, so the game that it leaves isn't lost.
task follow_game {
  restart on kitchen.choice, kitchen.played

  address = link_form.for_game(kitchen.order.id, kitchen.played)
  is_another_order = @addressed is some(choice) and choice != kitchen.choice
  @addressed = kitchen.choice
  if is_another_order { router.step(address) } else { router.replace(address) }
}

task follow_back_and_forward {
  restart on router.url

  if router.arrival != :back_forward { return }
  (choice, played) = link_form.read_revisited(router.url, wall_clock.today()) else return
  @addressed = choice
  kitchen.open_game(choice, played)
}
