// The list of orders to choose from, with the stars that each has earned.
import icons { Icon }
import widgets/dialog
import ./choices { Choice }
import ./kitchen
import ./meter { Swatch }
import ./orders { Order, menu }

var is_open = false

live stars = menu.sum(order => kitchen.best.stars(order))

pub fn open() { @is_open = true }

fn choose(choice: Choice) {
  if choice != kitchen.choice { kitchen.open_order(choice) }
  @is_open = false
}

pub view MenuCard() {
  <button aria-label="Menu" on.click={open()}>
    <Icon name={icons.utensils}/>
    <span class="wide-only">"Menu"</span>
    <span class="total">"★ {@stars}"</span>
  </button>
  if @is_open {
    <dialog.Dialog aria-label="Tonight's orders" on.close={@is_open = false}>
      <header class="dialog-top">
        <hgroup><h2>"Tonight's orders"</h2><p>"{@stars} of {3 * menu.size} stars"</p></hgroup>
        <button class="ghost icon" aria-label="Close" on.click={@is_open = false}>
          <Icon name={icons.x}/>
        </button>
      </header>
      <div class="dishes">
        for index, order in menu { <Dish index={index} order={order}/> }
      </div>
    </dialog.Dialog>
  }
}

view Dish(index: Int, order: Order) {
  live earned = kitchen.best.stars(order)

  <button
    class="plain dish"
    class.current={kitchen.choice == :listed(index)}
    on.click={choose(:listed(index))}
  >
    <b>"{index + 1}. {order.title}"</b>
    <small>
      "{order.plates} plates · par {order.par()}"
      if kitchen.best.fewest.get(order.id) is some(count) { " · best {count}" }
    </small>
    <span class="mix">
      for share in order.shares() { <Swatch ingredient={share.ingredient}/> }
      <span class="stars" role="img" aria-label={@earned.with_noun("star", "stars")}>
        "{"★".repeat(@earned)}{"☆".repeat(3 - @earned)}"
      </span>
    </span>
  </button>
}
