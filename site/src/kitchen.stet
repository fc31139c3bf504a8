// The game in progress. It's only an order and a list of strokes, and all else follows from those.
import storage
import extra/undo
import ./links
import ./orders { menu }
import ./scores { Scores }
import ./servings
import ./stage
import ./strokes { Stroke }
import ./swing { Swing }

live saved = storage.slot("scores", Scores {})
pub live best = @saved.value

pub var order_index = links.opened.order_index else @best.first_unserved() else 0
pub var played: List<Stroke> = links.opened.played
var history = history_of(@played)

pub live order = menu[@order_index]
pub live griddle = @order.start.after_all(@played)
pub live is_served = servings.can_serve(@griddle.pieces, @order.plates)
pub live can_undo = @history.can_undo()
pub live has_next_order = @order_index + 1 < menu.size

// However the game was reached, it goes no further than the stroke that serves the order.
tested claim @order.until_served(@played) == @played

// A game that came from the address can be undone a stroke at a time, like any other.
fn history_of(game: [Stroke]) -> undo.History<List<Stroke>> {
  var steps = undo.History<List<Stroke>>.new()
  for count in 0..game.size { steps.record(game[..count]) }
  steps
}

pub fn strike(stroke: Stroke) {
  if @is_served { return }
  stage.begin(Swing { before: @griddle, stroke })
  @history.record(@played)
  @played.push(stroke)
  if @is_served { save_score(@order.id, @played.size) }
}

fn save_score(id: Str, stroke_count: Int) { @saved.change(it => it.record(id, stroke_count)) }

pub fn take_back() {
  if @history.undo(edit @played) { stage.clear() }
}

pub fn start_over() {
  if @played.is_empty() { return }
  @history.record(@played)
  @played = []
  stage.clear()
}

pub fn open_order(index: Int) { open_game(index, []) }

pub fn open_game(index: Int, take game: List<Stroke>) {
  @order_index = index
  @history = history_of(game)
  @played = game
  stage.clear()
}
