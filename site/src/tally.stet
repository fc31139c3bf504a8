// The strokes so far, which light up in turn during a replay.
import browser
import icons { Icon }
import ./kitchen
import ./stage
import ./strokes { Stroke }

pub fn take_out(index: Int) {
  kitchen.take_out(index)
  focus_stroke(min(index, kitchen.played.size - 1))
}

// Scrolling to the stroke would move Undo and Start over.
fn focus_stroke(index: Int) {
  if document.get_element_by_id("stroke-{index}") is some(beat) { beat.focus(prevent_scroll: true) }
}

pub view Tally() {
  live par = kitchen.order.par()

  <div class="tally">
    <p><b>{kitchen.played.size.with_noun("stroke", "strokes")}</b>" · par {@par}"</p>
    <ol aria-label="Strokes">
      for i, stroke in kitchen.played key i {
        <li
          id="stroke-{i}"
          class="beat"
          class.late={i >= @par}
          class.sounding={stage.replayed_bar == i}
          tabindex="0"
          data-tip={stroke.describe()}
          aria-label={stroke.describe()}
          on.keydown.delete.prevent={take_out(i)}
          on.keydown.backspace.prevent={take_out(i)}
        >
          <StrokeIcon stroke={stroke}/>{stroke.line().mark()}
        </li>
      }
      for i in kitchen.played.size..@par { <li class="spare" aria-hidden="true"></li> }
    </ol>
  </div>
}

view StrokeIcon(stroke: Stroke) {
  match stroke {
    :chop(_) => <Icon name={icons.slice}/>
    :sweep(line, _) if line.axis == :row => <Icon name={icons.chevrons_down_up}/>
    :sweep(_, _) => <Icon name={icons.chevrons_right_left}/>
  }
}
