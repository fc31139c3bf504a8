// The fewest strokes in which each order has been served, by the order's id.
import json { Json }
import time { Date }
import ./days { Day }
import ./orders { Order, menu }

pub data Scores { fewest: Map<Text, Int> = Map() }
Scores is Json

pub fn Scores.record(edit self, id: Str, stroke_count: Int) {
  claim @fewest.get(id) == min(stroke_count, (old @fewest).get(id) else stroke_count)

  // Playing again never costs anyone a score.
  claim every other, before in old @fewest { @fewest.get(other) is some(now) and now <= before }

  // No other order gains a score, or a better one.
  claim every other: Text {
    if other != id { @fewest.get(other) == (old @fewest).get(other) }
  }

  @fewest[id] = min(stroke_count, @fewest.get(id) else stroke_count)
}

pub fn Scores.stars(self, order: Order) -> Int {
  claim match @fewest.get(order.id) {
    some(count) => result == order.stars_for(count)
    none => result == 0
  }

  @fewest.get(order.id).map(count => order.stars_for(count)) else 0
}

// A day's par is known without opening its order, which keeps years of scores quick to add up.
pub fn Scores.stars_on(self, day: Day) -> Int {
  @fewest.get("{day}").map(count => orders.stars_at(days.par_on(day), count)) else 0
}

pub fn Scores.daily_stars(self) -> Int {
  @fewest.keys().filter_map(id => Day.of(try Date.parse(id))).sum(day => @stars_on(day))
}

// The place on the menu of the first order that's still to be served.
pub fn Scores.first_unserved(self) -> Int? { menu.find_where(order => not @fewest.has(order.id)) }
