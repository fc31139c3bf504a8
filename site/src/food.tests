// The doneness of an ingredient after each step of heat from none to seven, by its first letter.
fn timeline(ingredient: Ingredient) -> Text {
  List.filled_by(8, heat => ingredient.doneness(heat).name.first_bytes(1)).join("")
}

// These are the cooking times that README.md gives.
test timeline {
  :roti   => "rccccbbb"
  :egg    => "rrccbbbb"
  :leek   => "rccbbbbb"
  :carrot => "rrrcccbb"
  :chili  => "rcbbbbbb"
}
