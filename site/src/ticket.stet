// The order's paper ticket, with what it asks for and how near the griddle is to that.
import icons { Icon }
import ./days
import ./food { Ingredient }
import ./kitchen
import ./link_notice { LinkNotice }
import ./meter { Swatch }
import ./orders { twelve }
import ./servings

fn cooking_time(ingredient: Ingredient) -> Text {
  most = (ingredient.burned_at - 1).with_noun("step", "steps")
  if ingredient.cooked_at == ingredient.burned_at - 1 {
    most
  } else {
    "{ingredient.cooked_at}–{most}"
  }
}

pub view Ticket() {
  <section class="ticket" aria-label="Order">
    <div class="paper heading">
      <LinkNotice/>
      match kitchen.choice {
        :listed(index) => <small>"Order {index + 1} of {twelve.size}"</small>
        :daily(day) => <small class="dated">{days.with_weekday(day)}</small>
      }
      <h2>{kitchen.order.title}</h2>
      <p>{kitchen.order.note}</p>
    </div>
    <div class="paper recipe">
      <h3>"{kitchen.order.plates} plates, each with" <span>"Heat"</span></h3>
      <ul class="portions">
        for portion in kitchen.order.portions() {
          <li>
            <Swatch ingredient={portion.ingredient}/>
            <b>"{portion.bites} {portion.ingredient.name}"</b>
            <span class="time">{cooking_time(portion.ingredient)}</span>
          </li>
        }
      </ul>
    </div>
    <Checks/>
  </section>
}

view Checks() {
  live all = kitchen.griddle.pieces
  live heap_count = servings.count_heaps(@all)
  live raw = servings.count(@all, :raw)
  live burned = servings.count(@all, :burned)
  live plates = kitchen.order.plates

  <ul class="paper checks">
    <Check
      is_met={@heap_count == @plates}
      met="{@plates} heaps"
      unmet="{@heap_count.with_noun("heap", "heaps")}, needs {@plates}"
    />
    <Check
      is_met={@heap_count >= 2 and servings.heaps_match(@all)}
      met="Same mixture"
      unmet={if @heap_count >= 2 { "Mixtures differ" } else { "Nothing to compare" }}
    />
    <Check is_met={@raw == 0} met="Nothing raw" unmet="{@raw.with_noun("piece", "pieces")} raw"/>
    <Check
      is_met={@burned == 0}
      met="Nothing burned"
      unmet="{@burned.with_noun("piece", "pieces")} burned"
    />
  </ul>
}

view Check(is_met: Bool, met: Str, unmet: Str) {
  <li class.met={is_met}>
    if is_met {
      <Icon name={icons.circle_check}/>{met}
    } else {
      <Icon name={icons.circle_dashed}/>{unmet}
    }
  </li>
}
