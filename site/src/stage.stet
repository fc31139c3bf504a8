// All that moves. It only follows the game, so no stroke ever waits for an animation.
import ./blades { Blade, Hand }
import ./hand
import ./kitchen
import ./paint/scene { Scene }
import ./swing { Swing }

const swing_seconds = 0.6

var seconds = 0.0
var held: List<Blade> = Hand.all.map(blades.at_rest)
var swinging: Swing? = none

pub fn begin(take swung: Swing) { @swinging = swung }

pub fn clear() { @swinging = none }

// Moves everything on by `step` seconds, and returns what to paint.
pub fn advance(step: F64) -> Scene {
  is_calm = Window.matches_media("(prefers-reduced-motion: reduce)")
  if not is_calm { @seconds += step }
  if edit @swinging is some(swung) { swung.progress += step / swing_seconds }
  if is_calm or (@swinging is some(swung) and swung.progress >= 1.0) { @swinging = none }

  haste = if @swinging is none { 14.0 } else { 60.0 }
  move_blades(if is_calm { 1.0 } else { 1.0 - (-haste * step).exp() })
  aim = if @swinging is none { hand.aim } else { none }
  Scene { griddle: kitchen.griddle, swing: @swinging, aim, blades: @held, seconds: @seconds }
}

fn move_blades(share: F64) {
  @held = Hand.all.map(side => @held[Int(side)].toward(wanted_blade(side), share))
}

fn wanted_blade(side: Hand) -> Blade {
  if @swinging is some(swung) { return swung.blade(side) }
  if hand.aim is some(stroke) { blades.in_stroke(side, stroke, 0.0) } else { blades.at_rest(side) }
}
