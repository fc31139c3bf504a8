// All that moves. It only follows the game, so no stroke ever waits for an animation.
import ./aiming
import ./blades { Blade, Hand }
import ./kitchen
import ./paint/plates { Service }
import ./paint/scene { Scene }
import ./replay { Replay, bar_seconds }
import ./rhythm
import ./servings
import ./sound
import ./stars
import ./swing { Swing }

const swing_seconds = 0.6
const plating_seconds = 1.8

var seconds = 0.0
var held: List<Blade> = Hand.all.map(blades.at_rest)
var swinging: Swing? = none
var replaying: Replay? = none
var plated_seconds = 0.0

// Only a game that was just played replays by itself. One from a link would have no sound yet.
var is_replay_due = false

pub live replayed_bar = @replaying?.bar()
live shows_plates = kitchen.is_served and @swinging is none

pub fn begin(take swung: Swing) {
  sound.play(rhythm.of_stroke(swung.stroke), 0.0, swing_seconds)
  @swinging = swung
  @is_replay_due = true
}

pub fn replay_after_plating() { @is_replay_due = true }

pub fn clear() {
  stop_replay()
  @is_replay_due = false
  @plated_seconds = 0.0
}

pub fn toggle_replay() {
  if @replaying is none { start_replay() } else { stop_replay() }
}

fn start_replay() {
  @replaying = Replay { start: kitchen.order.start, played: kitchen.played }
  @is_replay_due = false
  @plated_seconds = 0.0
}

fn stop_replay() {
  @replaying = none
  @swinging = none
}

// Moves everything on by `step` seconds, and returns what to paint.
pub fn advance(step: F64) -> Scene {
  advance_swing(step)
  advance_replay(step)
  if @shows_plates { @plated_seconds += step }
  if @plated_seconds > plating_seconds and @is_replay_due { start_replay() }
  if Window.matches_media("(prefers-reduced-motion: reduce)") { return still_scene() }

  @seconds += step
  haste = if @swinging is none { 14.0 } else { 60.0 }
  share = 1.0 - (-haste * step).exp()
  @held = Hand.all.map(side => @held[Int(side)].toward(wanted_blade(side, @swinging), share))
  moving_scene()
}

fn advance_swing(step: F64) {
  swung = @swinging else return
  progress = swung.progress + step / swing_seconds
  @swinging = if progress < 1.0 { Swing { ..swung, progress } } else { none }
}

fn advance_replay(step: F64) {
  before = @replaying else return
  after = Replay { ..before, position: before.position + step / bar_seconds }
  sound.play(before.hits_until(after.position), after.position, bar_seconds)
  @swinging = after.swing()
  @replaying = if @swinging is none { none } else { after }
}

fn moving_scene() -> Scene {
  Scene {
    griddle: kitchen.griddle,
    swing: @swinging,
    aim: if @swinging is none { aiming.poised } else { none },
    blades: @held,
    service: service(@plated_seconds),
    seconds: @seconds,
  }
}

// For someone who has asked for less motion, everything is shown where it will end up. A stroke
// that's held ready through the count-in hasn't begun, so it moves nothing yet.
fn still_scene() -> Scene {
  landed = @swinging.map(swung => Swing { ..swung, progress: swung.progress.ceil() })
  Scene {
    ..moving_scene(),
    swing: landed,
    blades: Hand.all.map(side => wanted_blade(side, landed)),
    service: service(plating_seconds),
  }
}

fn service(age: F64) -> Service? {
  if not @shows_plates { return none }
  earned = stars.earned(kitchen.choice.par(), kitchen.played.size)
  Service { heaps: servings.heaps(kitchen.griddle.pieces), stars: earned, age }
}

fn wanted_blade(side: Hand, under_way: Swing?) -> Blade {
  if under_way is some(swung) { return swung.blade(side) }
  if aiming.poised is some(stroke) {
    blades.in_stroke(side, stroke, 0.0)
  } else {
    blades.at_rest(side)
  }
}
