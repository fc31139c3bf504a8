// The list of orders to choose from, with the stars that each has earned.
import icons { Icon }
import ./choices { Choice }
import ./click_shield
import ./daily
import ./days { Day }
import ./dialog_frame { DialogFrame }
import ./kitchen
import ./meter { Swatch }
import ./month_page { MonthPage }
import ./orders { Order, twelve }
import ./stars
import ./wall_clock

var is_open = false

live total = kitchen.all_scores.listed_stars()

pub fn open() { @is_open = true }

fn choose(choice: Choice, click: PointerEvent) {
  if choice != kitchen.choice { kitchen.open_order(choice) }
  @is_open = false

  // If the dialog's frame heard the click too, it would swap this shield for one over just the
  // griddle.
  click_shield.raise(click, :page)
  click.stop_propagation()
}

pub view MenuCard() {
  <button aria-label="Menu" on.click={open()}>
    <Icon name={icons.utensils}/>
    <span class="wide-only">"Menu"</span>
    <span class="total">"★ {@total}"</span>
  </button>
  if @is_open {
    <DialogFrame title="Tonight's orders" on.close={@is_open = false}>
      <DailyOrders/>
      <hgroup><h3>"The twelve"</h3><p>"{@total} of {stars.most * twelve.size} stars"</p></hgroup>
      <div class="dishes">
        for index, order in twelve { <Dish index={index} order={order}/> }
      </div>
    </DialogFrame>
  }
}

view DailyOrders() {
  var date = wall_clock.today()

  // One long sleep until midnight would end late if the device slept, or changed its time zone.
  task follow_date {
    loop {
      await sleep(1s)
      @date = wall_clock.today()
    }
  }

  if Day.of(@date) is some(today) {
    <DailySection today={today}/>
  } else {
    <p>"Daily orders begin on {days.in_words(days.first_day)}."</p>
  }
}

view DailySection(today: Day) {
  <section class="daily" aria-label="Daily orders">
    <div class="lead">
      <TodaysDish today={today}/>
      <dl>
        <div>
          <dt>"Streak"</dt><dd>{kitchen.counted_days.streak(today).with_noun("day", "days")}</dd>
        </div>
        <div><dt>"Daily stars"</dt><dd>"★ {kitchen.all_scores.daily_stars()}"</dd></div>
      </dl>
    </div>
    <MonthPage today={today} on.choose={choose(:daily(value.0), value.1)}/>
  </section>
}

view TodaysDish(today: Day) {
  live order = daily.order_on(today)

  <button
    class="plain today"
    class.current={kitchen.choice == :daily(today)}
    on.click={choose(:daily(today), event)}
  >
    <span class="date">"Today, {days.with_weekday(today)}"</span>
    <b>{@order.title}</b>
    <Particulars choice={:daily(today)} order={@order}/>
  </button>
}

view Dish(index: Int, order: Order) {
  <button
    class="plain dish"
    class.current={kitchen.choice == :listed(index)}
    on.click={choose(:listed(index), event)}
  >
    <b>"{index + 1}. {order.title}"</b>
    <Particulars choice={:listed(index)} order={order}/>
  </button>
}

view Particulars(choice: Choice, order: Order) {
  live earned = kitchen.all_scores.stars(choice)

  <small>
    "{order.plates} plates · par {order.par()}"
    if kitchen.all_scores.best(choice) is some(count) { " · best {count}" }
  </small>
  <span class="mix">
    for portion in order.portions() { <Swatch ingredient={portion.ingredient}/> }
    <span class="stars" role="img" aria-label={stars.in_words(@earned)}>{stars.row(@earned)}</span>
  </span>
}
