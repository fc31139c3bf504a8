// The game in progress. It's only an order and a list of strokes, and all else follows from those.
import storage
import extra/undo
import ./choices { Choice }
import ./days { Day }
import ./opening_link
import ./scores { Scores }
import ./servings
import ./stage
import ./streaks { CountedDays }
import ./strokes { Stroke }
import ./swing { Swing }
import ./wall_clock

live saved_scores = storage.slot("scores", Scores {})
pub live all_scores = @saved_scores.value

// These have their own slot, or a tab that's been open since before them would drop them.
live saved_days = storage.slot("counted-days", CountedDays {})
pub live counted_days = @saved_days.value

pub var choice: Choice = opening_link.link.choice else first_choice()
pub var played: List<Stroke> = opening_link.link.played
var history = history_of(@played)

pub live order = @choice.order()
pub live griddle = @order.start.after_all(@played)
pub live is_served = servings.can_serve(@griddle.pieces, @order.plates)
pub live can_undo = @history.can_undo()

// However the game was reached, it goes no further than the stroke that serves the order.
tested claim @order.until_served(@played) == @played

// What opens when the address doesn't say. A clock that's set before 2027 has no order for today.
fn first_choice() -> Choice {
  if @all_scores.first_unserved() is some(index) { return :listed(index) }
  if Day.of(wall_clock.today()) is some(day) { :daily(day) } else { :listed(0) }
}

// A game that came from the address can be undone a stroke at a time, like any other.
fn history_of(game: [Stroke]) -> undo.History<List<Stroke>> {
  var steps = undo.History<List<Stroke>>.new()
  for count in 0..game.size { steps.record(game[..count]) }
  steps
}

pub fn strike(stroke: Stroke) {
  if @is_served { return }
  stage.begin(Swing { before: @griddle, stroke })
  @history.record(@played)
  @played.push(stroke)
  if @is_served { record_serving() }
}

pub fn take_out(index: Int) {
  @history.record(@played)
  @played = @order.game_without(@played, index)
  stage.clear()
  if not @is_served { return }
  stage.replay_after_plating()
  record_serving()
}

fn record_serving() {
  save_score(@choice, @played.size)
  if @choice is :daily(day) { count_day(day) }
}

fn save_score(served: Choice, stroke_count: Int) {
  @saved_scores.change(it => it.record(served, stroke_count))
}

fn count_day(day: Day) {
  today = wall_clock.today()
  @saved_days.change(it => it.record_serving(day, today))
}

pub fn take_back() {
  if @history.undo(edit @played) { stage.clear() }
}

// Whether this many Undos would take off that many strokes. One that was taken out comes back.
pub fn undo_takes_off(count: Int) -> Bool {
  var steps = copy @history, game = copy @played
  for _ in 0..count { steps.undo(edit game) }
  game.size == @played.size - count and @played.starts_with(game)
}

pub fn start_over() {
  if @played.is_empty() { return }
  @history.record(@played)
  @played = []
  stage.clear()
}

pub fn open_order(chosen: Choice) { open_game(chosen, []) }

pub fn open_game(chosen: Choice, take game: List<Stroke>) {
  @choice = chosen
  @history = history_of(game)
  @played = game
  stage.clear()
}
