// All that moves. It only follows the game, so no stroke ever waits for an animation.
import ./blades { Blade, Hand }
import ./hand
import ./kitchen
import ./paint/plates { Service }
import ./paint/scene { Scene }
import ./servings
import ./swing { Swing }

const swing_seconds = 0.6
const plating_seconds = 1.8

var seconds = 0.0
var held: List<Blade> = Hand.all.map(blades.at_rest)
var swinging: Swing? = none
var plated_seconds = 0.0

live shows_plates = kitchen.is_served and @swinging is none

pub fn begin(take swung: Swing) { @swinging = swung }

pub fn clear() {
  @swinging = none
  @plated_seconds = 0.0
}

// Moves everything on by `step` seconds, and returns what to paint.
pub fn advance(step: F64) -> Scene {
  is_calm = Window.matches_media("(prefers-reduced-motion: reduce)")
  if not is_calm { @seconds += step }
  if edit @swinging is some(swung) { swung.progress += step / swing_seconds }
  if is_calm or (@swinging is some(swung) and swung.progress >= 1.0) { @swinging = none }
  if @shows_plates { @plated_seconds += step }

  haste = if @swinging is none { 14.0 } else { 60.0 }
  move_blades(if is_calm { 1.0 } else { 1.0 - (-haste * step).exp() })
  Scene {
    griddle: kitchen.griddle,
    swing: @swinging,
    aim: if @swinging is none { hand.aim } else { none },
    blades: @held,
    service: service(if is_calm { plating_seconds } else { @plated_seconds }),
    seconds: @seconds,
  }
}

fn service(age: F64) -> Service? {
  if not @shows_plates { return none }
  stars = kitchen.order.stars_for(kitchen.played.size)
  Service { heaps: servings.heaps(kitchen.griddle.pieces), stars, age }
}

fn move_blades(share: F64) {
  @held = Hand.all.map(side => @held[Int(side)].toward(wanted_blade(side), share))
}

fn wanted_blade(side: Hand) -> Blade {
  if @swinging is some(swung) { return swung.blade(side) }
  if hand.aim is some(stroke) { blades.in_stroke(side, stroke, 0.0) } else { blades.at_rest(side) }
}
