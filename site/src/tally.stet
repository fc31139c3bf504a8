// The strokes so far, which light up in turn during a replay, and any of which can be taken out.
import browser
import icons { Icon }
import widgets/floating
import ./click_shield
import ./kitchen
import ./stage
import ./strokes { Stroke }

// The place of the stroke that Take out is offered for.
pub var offered: Int? = none

// After any change, that place may hold another stroke.
task drop_stale_offer {
  restart on kitchen.choice, kitchen.played

  @offered = none
}

pub fn put_offer_away() {
  index = @offered else return
  @offered = none
  if document.query_selector("#offer :focus") is not none { focus_stroke(index) }
}

pub fn take_out(index: Int) {
  kitchen.take_out(index)
  focus_stroke(min(index, kitchen.played.size - 1))
}

// Scrolling to the stroke would move Undo and Start over.
fn focus_stroke(index: Int) {
  if document.get_element_by_id("stroke-{index}") is some(beat) { beat.focus(prevent_scroll: true) }
}

pub view Tally() {
  live par = kitchen.order.par()

  <div class="tally">
    <p><b>{kitchen.played.size.with_noun("stroke", "strokes")}</b>" · par {@par}"</p>
    <ol aria-label="Strokes">
      for i, stroke in kitchen.played key i {
        <li on.keydown.delete.prevent={take_out(i)} on.keydown.backspace.prevent={take_out(i)}>
          <button
            id="stroke-{i}"
            class="plain beat"
            class.late={i >= @par}
            class.sounding={stage.replayed_bar == i}
            data-tip={if @offered is none { stroke.describe() }}
            aria-label={stroke.describe()}
            aria-expanded={@offered == i}
            on.click={
              event.stop_propagation()
              @offered = if @offered == i { none } else { i }
            }
          >
            <StrokeIcon stroke={stroke}/>{stroke.line().mark()}
          </button>
          if @offered == i {
            <Offer number={i + 1} stroke={stroke} on.accept={take_out(i)}/>
          }
        </li>
      }
      for i in kitchen.played.size..@par { <li class="spare" aria-hidden="true"></li> }
    </ol>
  </div>
}

// It opens below the tally, or else above the buttons, so that it covers neither.
view Offer(number: Int, stroke: Stroke, on.accept) {
  <floating.Panel
    id="offer"
    anchor={:element(".counter")}
    placement={floating.Placement { align: :center }}
  >
    <div class="offer" role="group" aria-labelledby="offered-stroke">
      <span id="offered-stroke"><b>"Stroke {number}: "</b>{stroke.describe()}</span>
      <button
        class="primary"
        on.click={
          click_shield.raise(event, :griddle)
          on.accept()
        }
      >
        <Icon name={icons.eraser}/>"Take out"
      </button>
    </div>
  </floating.Panel>
}

view StrokeIcon(stroke: Stroke) {
  match stroke {
    :chop(_) => <Icon name={icons.slice}/>
    :sweep(line, _) if line.axis == :row => <Icon name={icons.chevrons_down_up}/>
    :sweep(_, _) => <Icon name={icons.chevrons_right_left}/>
  }
}
