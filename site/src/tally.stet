// The strokes so far, which light up in turn during a replay.
import icons { Icon }
import ./kitchen
import ./stage
import ./strokes { Stroke }

pub view Tally() {
  live par = kitchen.order.par()

  <div class="tally">
    <p><b>{kitchen.played.size.with_noun("stroke", "strokes")}</b>" · par {@par}"</p>
    <ol aria-label="Strokes">
      for i, stroke in kitchen.played key i {
        <li
          class="beat"
          class.late={i >= @par}
          class.sounding={stage.replayed_bar == i}
          tabindex="0"
          data-tip={stroke.describe()}
          aria-label={stroke.describe()}
        >
          <StrokeIcon stroke={stroke}/>{stroke.line().mark()}
        </li>
      }
      for i in kitchen.played.size..@par { <li class="spare" aria-hidden="true"></li> }
    </ol>
  </div>
}

view StrokeIcon(stroke: Stroke) {
  match stroke {
    :chop(_) => <Icon name={icons.slice}/>
    :sweep(line, _) if line.axis == :row => <Icon name={icons.chevrons_down_up}/>
    :sweep(_, _) => <Icon name={icons.chevrons_right_left}/>
  }
}
