// How many stars a served order earns, and how they're shown.

pub const most = 3

pub fn earned(par: Int, stroke_count: Int) -> Int {
  spec over_par = stroke_count - par
  claim (result == 3) == (over_par <= 0)
  claim (result == 2) == (1 <= over_par <= 2)
  claim (result == 1) == (over_par > 2)

  if stroke_count <= par { 3 } else if stroke_count <= par + 2 { 2 } else { 1 }
}

pub fn row(count: Int) -> Text { "★".repeat(count) + "☆".repeat(most - count) }

// What a screen reader says in the row's place.
pub fn in_words(count: Int) -> Text { count.with_noun("star", "stars") }
