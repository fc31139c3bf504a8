// The griddle, with the advice and the buttons under it.
import browser
import icons { Icon }
import ./advice
import ./aiming
import ./board { Board }
import ./head_cook
import ./kitchen
import ./menu_card
import ./orders { twelve }
import ./sharing
import ./stage
import ./tally { Tally }

live message = if kitchen.is_served {
  advice.on_served(kitchen.order, kitchen.played.size)
} else if aiming.aim is some(stroke) {
  advice.on_aim(kitchen.griddle, stroke)
} else if head_cook.hint is some(hint) {
  advice.on_hint(hint, count => kitchen.undo_takes_off(count))
} else if head_cook.is_thinking {
  "The head cook is thinking…"
} else if kitchen.played.is_empty() {
  "Tap a mark on the rim to chop. Drag across the iron to sweep."
} else {
  advice.on_griddle(kitchen.griddle, kitchen.order.plates)
}

pub view Stove() {
  <section class="stove" aria-label="Stove">
    <Board/>
    <p class="advice" role="status">{@message}</p>
    <div class="counter">
      <Controls/>
      <Tally/>
    </div>
  </section>
}

// The page never ends above the window's bottom edge, since the browser would then scroll it, and
// these buttons would move under the pointer.
pub var least_page_height = 0.0

task follow_scroll {
  loop {
    await Window.wait_for(["scroll", "resize"])

    // A phone can be pulled past the page's end, which mustn't make the page longer.
    height = F64(document.document_element.scroll_height)
    @least_page_height = min(window.scroll_y + F64(window.inner_height), height)
  }
}

view Controls() {
  <div class="controls">
    <button disabled={not kitchen.can_undo} on.click={kitchen.take_back()}>
      <Icon name={icons.undo_2}/>"Undo"
    </button>
    <button class="start-over" disabled={kitchen.played.is_empty()} on.click={kitchen.start_over()}>
      <Icon name={icons.rotate_ccw}/>"Start over"
    </button>
    if kitchen.is_served {
      <ServedControls/>
    } else {
      <button on.click={aiming.ask_for_hint()}><Icon name={icons.chef_hat}/>"Hint"</button>
    }
  </div>
}

view ServedControls() {
  <button on.click={stage.toggle_replay()}>
    if stage.replayed_bar is none {
      <Icon name={icons.drum}/>"Replay"
    } else {
      <Icon name={icons.square}/>"Stop"
    }
  </button>
  <button on.click={sharing.share()}><Icon name={icons.link}/>"Share"</button>
  if kitchen.choice is :daily(day) and kitchen.all_scores.best(kitchen.choice) is some(best) {
    <button on.click={sharing.challenge(day, best)}><Icon name={icons.swords}/>"Challenge"</button>
  }
  if kitchen.choice is :listed(index) and index + 1 < twelve.size {
    <button class="primary" on.click={kitchen.open_order(:listed(index + 1))}>
      "Next order"<Icon name={icons.arrow_right}/>
    </button>
  } else {
    <button class="primary" on.click={menu_card.open()}>
      if kitchen.choice is :daily(_) { "Open menu" } else { "See your stars" }
    </button>
  }
}
