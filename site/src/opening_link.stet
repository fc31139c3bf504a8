// The link that the page was opened with. It's read before the kitchen starts, which begins with
// its game, and before any task can change the address.
import router
import ./link_form
import ./wall_clock

pub var link = link_form.read_address(router.url, wall_clock.today())
