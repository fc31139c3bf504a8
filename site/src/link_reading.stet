// Reads the game in a link, which may have been cut short or had something left on its end.
import unicode
import ./notation { write_stroke }
import ./orders { Order, menu }
import ./strokes { Stroke }

pub type Damage = unknown_order | unreadable_stroke

pub data Link { order_index: Int? = none, played: List<Stroke> = [], damage: Damage? = none }

// A chat app may take the punctuation that follows a link to be part of it.
fn without_ending(text: Str) -> Str {
  var rest = text
  loop {
    kept = rest
    last = rest.next_back() else return kept
    if unicode.is_letter(last) or unicode.is_digit(last) { return kept }
  }
}

fn words_of(written: Str) -> List<Str> {
  text = without_ending(written)
  if text.is_empty() { [] } else { text.split('-').list() }
}

pub fn find_order(name: Str) -> Int? {
  id = without_ending(name)
  menu.find_where(order => order.id == id)
}

pub fn read_link(name: Str, written: Str) -> Link {
  if without_ending(name).is_empty() { return Link {} }
  index = find_order(name) else return Link { damage: :unknown_order }
  Link { ..read_game(menu[index], words_of(written)), order_index: index }
}

fn read_game(order: Order, words: [Str]) -> Link {
  spec kept = result.played.size
  claim kept <= words.size
  claim every i in 0..kept { write_stroke(result.played[i]) == words[i] }
  claim every count in 0..kept { not order.is_served_by(result.played[..count]) }

  // Nothing before the serving stroke is lost without a notice, and there's no notice otherwise.
  claim (result.damage is none) == (kept == words.size or order.is_served_by(result.played))

  // The loss begins at a word that's no stroke.
  claim if result.damage is not none {
    every stroke in strokes.all { write_stroke(stroke) != words[kept] }
  }

  played = order.until_served(notation.read_until_unknown(words))
  is_whole = played.size == words.size or order.is_served_by(played)
  Link { played, damage: if is_whole { none } else { :unreadable_stroke } }
}
