// The fewest strokes in which each order has been served, by the order's id.
import json { Json }
import ./choices { Choice }
import ./daily
import ./orders { twelve }
import ./stars

pub data Scores { fewest: Map<Text, Int> = Map() }
Scores is Json

pub fn Scores.record(edit self, choice: Choice, stroke_count: Int) {
  spec id = choice.id()
  claim @fewest.get(id) == min(stroke_count, (old @fewest).get(id) else stroke_count)

  // No other order's score changes.
  claim every other: Text {
    if other != id { @fewest.get(other) == (old @fewest).get(other) }
  }

  @fewest[choice.id()] = min(stroke_count, @best(choice) else stroke_count)
}

pub fn Scores.best(self, choice: Choice) -> Int? { @fewest.get(choice.id()) }

pub fn Scores.stars(self, choice: Choice) -> Int {
  claim match @fewest.get(choice.id()) {
    some(count) => result == stars.earned(choice.par(), count)
    none => result == 0
  }

  @best(choice).map(count => stars.earned(choice.par(), count)) else 0
}

pub fn Scores.listed_stars(self) -> Int {
  List.filled_by(twelve.size, index => @stars(:listed(index))).sum()
}

pub fn Scores.daily_stars(self) -> Int {
  @fewest.keys().filter_map(daily.day_named).sum(day => @stars(:daily(day)))
}

// The place among the twelve of the first order that's still to be served.
pub fn Scores.first_unserved(self) -> Int? { twelve.find_where(order => not @fewest.has(order.id)) }
