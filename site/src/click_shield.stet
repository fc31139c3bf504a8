// A click that closes something uncovers what was behind it, where a double click's second would
// land. So that spot is shielded for a moment. The browser's count of clicks is no help, since a
// finger has played its stroke before that's known.

// Longer than a slow double click takes.
const shield_time = 750ms

// How many pixels a second tap may land from the first.
const radius = 44.0

// What presses are kept from. The page is the griddle and everything else, such as the buttons.
pub type Guarded = griddle | page

data Shield { x: F64, y: F64, guards: Guarded }

var shield: Shield? = none

// This takes the place of any shield that's up. A button that's pressed by a key needs none.
pub action raise(click: PointerEvent, guards: Guarded) {
  restart if running

  is_by_key = click.click_count == 0
  @shield = if is_by_key { none } else { Shield { x: click.client_x, y: click.client_y, guards } }
  await sleep(shield_time)
  @shield = none
}

// The griddle asks this of each press.
pub fn stops(press: PointerEvent) -> Bool {
  raised = @shield else return false
  (press.client_x - raised.x).abs() <= radius and (press.client_y - raised.y).abs() <= radius
}

// The rest of the page doesn't ask, so it's guarded by an unseen square that takes the presses.
pub view ClickShield() {
  if @shield is some(raised) and raised.guards == :page {
    // The second press mustn't move the focus or select a word either.
    <div
      class="shield"
      role="presentation"
      style.left="{raised.x}px"
      style.top="{raised.y}px"
      style.padding="{radius}px"
      on.mousedown={event.prevent_default()}
    ></div>
  }
}
