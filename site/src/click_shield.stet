// A click that closes something uncovers what was behind it, where a double click's second would
// land. So that spot is shielded for a moment. The browser's count of clicks is no help, since a
// finger has played its stroke before that's known.

// Longer than a slow double click takes.
const shield_time = 750ms

// How many pixels a second tap may land from the first.
const reach = 44.0

var spot: (F64, F64)? = none

pub action raise(click: PointerEvent) {
  restart if running

  is_by_key = click.click_count == 0
  @spot = if is_by_key { none } else { (click.client_x, click.client_y) }
  await sleep(shield_time)
  @spot = none
}

// The griddle asks this of each press.
pub fn stops(press: PointerEvent) -> Bool {
  (x, y) = @spot else return false
  (press.client_x - x).abs() <= reach and (press.client_y - y).abs() <= reach
}

// While this runs, the shield keeps presses from the rest of the page too.
pub action cover_buttons() {
  restart if running

  await sleep(shield_time)
}

pub view ClickShield() {
  if cover_buttons.running and @spot is some((x, y)) {
    // The second press mustn't move the focus or select a word either.
    <div
      class="shield"
      role="presentation"
      style.left="{x}px"
      style.top="{y}px"
      style.padding="{reach}px"
      on.mousedown={event.prevent_default()}
    ></div>
  }
}
