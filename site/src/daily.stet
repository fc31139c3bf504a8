// The order for each date. They're looked up in a book and not worked out, so they open at once and
// are the same for everyone.
import time { Date }
import ./days { Day }
import ./food { Ingredient }
import ./grid { Flame }
import ./orders { Order }
import ./pieces { Piece, amount }

// A line has an order's plates, flame, pieces and recipe. People's scores and links rest on these,
// so the line of a date that has come must never change.
const book: Str = embed "book.txt"
const pages = book.lines()

const guests = [
  "the night bus", "the fishing crew", "the tea pickers", "the drummers", "the last train",
  "the night nurses", "the kite fliers", "the baila band", "the umpires", "the neighbors",
  "the surfers", "the gem cutters", "the lamp makers", "the cousins", "the tuk-tuk rank",
  "the students", "the pilgrims", "the dockers", "the dancers", "the bus conductors",
  "the aunties", "the late show", "the mask carvers",
]

table note_for(flame: Flame) -> Str {
  :low    => "The gas is low, so only the center square is hot."
  :medium => "The flame is steady, and heats a cross of five squares."
  :high   => "The flame is roaring, and all nine inner squares are hot."
}

// A daily order is named by its date, as in 2027-03-01.
pub fn id_of(day: Day) -> Text { "{day}" }

pub fn day_named(id: Str) -> Day? { Day.of(try Date.parse(id)) }

pub fn order_on(day: Day) -> Order {
  page = days.page_of(day)
  [plates, flame, layout, recipe] = pages[page].split(';').list() else panic("a page is torn")
  start = orders.lay(Flame.from_name(flame) else panic("a page's flame is misspelled"), layout)
  Order {
    id: id_of(day),
    title: "{dish_of(start.pieces)} for {guests[page % guests.size]}",
    note: note_for(start.flame),
    plates: plates.to_int() else panic("a page's plates are misspelled"),
    start,
    recipe: orders.steps(recipe),
  }
}

fn dish_of(all: [Piece]) -> Text {
  match Ingredient.all.filter(kind => kind != :roti and amount(all, kind) > 0) {
    [only] => "{only.label} kottu"
    [first, second] => "{first.label} and {second.name}"
    else => "Mixed kottu"
  }
}
