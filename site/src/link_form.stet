// Writes a game as a link, and reads it from one, which may have been cut short or had something
// left on its end.
import time { Date }
import unicode
import url
import ./choices { Choice }
import ./daily
import ./days { Day }
import ./notation { write_stroke }
import ./orders { Order, twelve }
import ./strokes { Stroke }

pub type Damage = unknown_order | not_ready | unreadable_stroke

pub data Link { choice: Choice? = none, played: List<Stroke> = [], damage: Damage? = none }

// A link looks like ?order=egg&strokes=sC2-xC. Only these three functions know that.
pub fn for_game(id: Str, played: [Stroke]) -> Href {
  "?order={id}&strokes={notation.write_strokes(played)}"
}

pub fn for_order(id: Str) -> Href { "?order={id}" }

fn name_and_strokes(address: Str) -> (Text, Text) {
  (parameter(address, "order"), parameter(address, "strokes"))
}

pub fn read_address(address: Str, today: Date) -> Link {
  (name, written) = name_and_strokes(address)
  read_link(name, written, today)
}

// A game that has been open once opens again, even if flying west has put its date further off.
pub fn read_revisited(address: Str, today: Date) -> (Choice, List<Stroke>)? {
  (name, written) = name_and_strokes(address)
  choice = try find_order(name, today)
  (choice, read_game(choice.order(), words_of(written)).played)
}

// The value that an address's query gives a name, which is empty if it gives none.
fn parameter(address: Str, name: Str) -> Text {
  query = address.cut('#').0.cut('?').1 else ""
  url.find_param(with_plain_ampersands(query), name) else ""
}

// Some mail and forums write & as &amp;, and may do that again to the result.
fn with_plain_ampersands(query: Str) -> Text {
  var plain = "", rest = query
  while rest.cut('&') is (part, some(after)) {
    plain.add("{part}&")
    rest = after
    while rest.strip_prefix("amp;") is some(unescaped) { rest = unescaped }
  }

  plain + rest
}

// A chat app may take the punctuation that follows a link to be part of it.
fn without_ending(text: Str) -> Str {
  var rest = text
  loop {
    kept = rest
    last = rest.next_back() else return kept
    if unicode.is_letter(last) or unicode.is_digit(last) { return kept }
  }
}

fn words_of(written: Str) -> List<Str> {
  text = without_ending(written)
  if text.is_empty() { [] } else { text.split('-').list() }
}

fn find_order(name: Str, today: Date) -> Choice? {
  id = without_ending(name)
  if twelve.find_where(order => order.id == id) is some(index) { return :listed(index) }
  day = if id == "today" { Day.of(today) } else { daily.day_named(id) }
  :daily(try day)
}

fn read_link(name: Str, written: Str, today: Date) -> Link {
  // A date's order opens if it's no later than tomorrow's, and is otherwise not ready.
  claim if find_order(name, today) is some(:daily(day)) {
    if time.days_between(today, day) <= 1 {
      result.choice == Choice.daily(day)
    } else {
      result.choice is none and result.damage == Damage.not_ready
    }
  }

  // An order that opens gets the strokes that were read, and is damaged just when some were lost.
  claim if result.choice is some(opened) {
    spec reading = read_game(opened.order(), words_of(written))
    result.played == reading.played and (result.damage is none) == reading.is_whole
  }

  // Strokes that were meant for one order are never played on another.
  claim if result.choice is none { result.played.is_empty() }

  choice = find_order(name, today) else {
    return if without_ending(name).is_empty() { Link {} } else { Link { damage: :unknown_order } }
  }

  if choice is :daily(day) and time.days_between(today, day) > 1 {
    return Link { damage: :not_ready }
  }

  game = read_game(choice.order(), words_of(written))
  Link {
    choice,
    played: game.played,
    damage: if game.is_whole { none } else { :unreadable_stroke },
  }
}

data Reading { played: List<Stroke>, is_whole: Bool }

fn read_game(order: Order, words: [Str]) -> Reading {
  spec kept = result.played.size
  claim kept <= words.size
  claim every i in 0..kept { write_stroke(result.played[i]) == words[i] }
  claim every count in 0..kept { not order.is_served_by(result.played[..count]) }

  // Nothing before the serving stroke is lost without a notice, and there's no notice otherwise.
  claim result.is_whole == (kept == words.size or order.is_served_by(result.played))

  // The loss begins at a word that's no stroke.
  claim if not result.is_whole {
    every stroke in strokes.all { write_stroke(stroke) != words[kept] }
  }

  played = order.until_served(notation.read_until_unknown(words))
  Reading { played, is_whole: played.size == words.size or order.is_served_by(played) }
}
