// The hint that has been asked for, which the head cook may have to think about in a worker.
import worker
import ./hints { Hint }
import ./kitchen
import ./strokes { Stroke }

pub var hint: Hint? = none

pub live hinted_stroke: Stroke? = if @hint is some(:play(stroke)) { stroke } else { none }
pub live is_thinking = think.running

pub fn ask() {
  if @hint is none { @hint = hints.from_recipe(kitchen.order, kitchen.played) }
  if @hint is none { think() }
}

action think() {
  skip if running

  (order, played) = (kitchen.order, kitchen.played)
  answer = await worker.run(() => hints.for_game(order, played))

  // A page that has gone offline may not get a worker, and then a short stall beats no hint.
  @hint = answer else hints.for_game(order, played)
}

// This also drops one that's still to come.
pub fn drop_hint() {
  think.stop()
  @hint = none
}

// A hint is for just the game that it was asked in.
task drop_stale_hint {
  restart on kitchen.choice, kitchen.played

  drop_hint()
}
