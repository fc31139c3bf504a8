// The stroke that's being lined up, and hasn't been played yet.
import ./click_shield
import ./gestures
import ./grid { Line }
import ./head_cook
import ./kitchen
import ./layout { Point, size }
import ./strokes { Stroke }

data Grip { pointer: Int, from: Point, griddle_top: F64 }

var grip: Grip? = none
var pointed: Stroke? = none
var keyed: Stroke? = none

// What the keys have aimed comes first, so the pointer has to be pressed to take over from them.
pub live aim: Stroke? = if kitchen.is_served { none } else { @keyed else @pointed }

// The blades hover over a hinted stroke while the player isn't aiming one.
pub live poised: Stroke? = @aim else head_cook.hinted_stroke

pub live can_put_down = @aim is not none or head_cook.hint is not none or head_cook.is_thinking

// The aim goes, or it would hide the hint.
pub fn ask_for_hint() {
  if kitchen.is_served { return }
  let_go()
  head_cook.ask()
}

// Aiming at the same line again opens the blades a step, and after the widest sweep closes them.
pub fn aim_at(line: Line) {
  reach = if @keyed is some(stroke) and stroke.line() == line { stroke.reach() + 1 } else { 0 }
  @grip = none
  @keyed = strokes.with_reach(line, reach % (strokes.widest_reach(line) + 1))
}

fn point_of(event: PointerEvent) -> Point {
  Point { x: event.x * size / event.width, y: event.y * size / event.height }
}

fn griddle_top(event: PointerEvent) -> F64 { event.client_y - event.y }

pub fn press(event: PointerEvent) {
  if event.button != 0 or is_other_finger(event) or click_shield.stops(event) { return }
  @keyed = none
  @grip = Grip { pointer: event.id, from: point_of(event), griddle_top: griddle_top(event) }
  follow(event)
}

pub fn follow(event: PointerEvent) {
  if is_other_finger(event) { return }
  @pointed = match @grip {
    // Scrolling moves the griddle under the pointer, which would look like a drag.
    some(held) if (griddle_top(event) - held.griddle_top).abs() > 1.0 => none
    some(held) => gestures.stroke_between(held.from, point_of(event))
    none => gestures.chop_at(point_of(event))
  }
}

pub fn release(event: PointerEvent) {
  if @grip?.pointer != event.id { return }
  follow(event)
  strike(@aim)
}

pub fn interrupt(event: PointerEvent) {
  if @grip?.pointer == event.id { let_go() }
}

fn is_other_finger(event: PointerEvent) -> Bool { @grip is some(held) and held.pointer != event.id }

pub fn leave() {
  if @grip is none { @pointed = none }
}

fn let_go() {
  @grip = none
  @pointed = none
  @keyed = none
}

pub fn put_down() {
  let_go()
  head_cook.drop_hint()
}

pub fn strike_poised() { strike(@poised) }

fn strike(chosen: Stroke?) {
  if chosen is some(stroke) { kitchen.strike(stroke) }
  let_go()
}

// A drag for one griddle mustn't land on another, as it would after an undo.
task drop_stale_aim {
  restart on kitchen.choice, kitchen.played

  let_go()
}
