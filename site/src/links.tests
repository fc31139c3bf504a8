import test_tabs { BrowserTab, css, wait }
import ./player { beat, chop, is_all_in_view, notices, open_on_screen, open_stall, said, sweep, written }

with test_tabs

test "a reload keeps the game, and its strokes can still be undone" {
  tab = open_stall("/?order=egg")
  sweep(tab, "A3", "C3")
  chop(tab, "1")
  tab.reload()
  expect tab.is_visible("Egg kottu") and tab.texts(css(".beat")) == ["C", "1"]
  tab.click("Undo")
  expect tab.texts(css(".beat")) == ["C"]
}

test "playing the serving stroke earns the stars, even in a borrowed game and by a hint" {
  tab = open_stall("/?order=egg&strokes=sC2-xC")
  expect tab.texts(css(".total")) == ["★ 0"]
  for key in ["z", "h", "enter"] { tab.press(key) }
  expect tab.texts(css(".total")) == ["★ 3"]
}

test "a damaged link opens with just the strokes that can be read" {
  (address, kept) = each(("/?order=rice&strokes=xA", 0), ("/?order=plain&strokes=xA-s", 1))
  tab = open_stall(address)
  expect tab.is_visible("Order 1 of 12") and tab.count(css(".beat")) == kept
}

test "a link's game ends on the stroke that serves the order" {
  set_time_limit(120s)
  tab = open_stall("/?order=plain&strokes=xC-{each("xA", "xB")}")
  expect said(tab) == "Served in 1 stroke, like the head cook!"
  expect tab.address() == "/?order=plain&strokes=xC"
}

test "Back returns to a game that was left for another order" {
  tab = open_stall("/?order=egg")
  sweep(tab, "A3", "C3")
  tab.click("Menu")
  tab.click(css(".dish:last-child"))
  tab.back()
  expect tab.is_visible("Egg kottu") and tab.texts(css(".beat")) == ["C"]
  tab.click("Undo")
  expect tab.address() == "/?order=egg&strokes=" and tab.is_disabled("Undo")
}

// The order's title, and the mark of each stroke.
fn game_shown(tab: BrowserTab) -> Text { tab.texts(css(".ticket h2, .beat")).join(" ") }

test "Back and Forward go through each game as it was left, however it was left" {
  set_time_limit(120s)
  tab = open_stall()
  chop(tab, "A")
  chop(tab, "C")
  tab.click("Next order")
  chop(tab, "1")
  for place in [5, 1] {
    tab.click("Menu")
    tab.click(css(".dish:nth-child({place})"))
  }

  chop(tab, "B")
  if each(false, true) { tab.reload() }
  games = [
    ("Plain, for two A C", "/?order=plain&strokes=xA-xC"),
    ("Egg kottu 1", "/?order=egg&strokes=x1"),
    ("Family table", "/?order=family&strokes="),
    ("Plain, for two B", "/?order=plain&strokes=xB"),
  ]

  for game in reverse games[..3] {
    tab.back()
    expect (game_shown(tab), tab.address()) == game
  }

  for game in games[1..] {
    tab.forward()
    expect (game_shown(tab), tab.address()) == game
  }
}

test "a served link opens as it was sent, whatever was left on its end" {
  tab = open_stall("/?order=egg&strokes=sC2-xC{each(".", ").", "-zz")}")
  expect game_shown(tab) == "Egg kottu C C" and said(tab).starts_with("Served in 2 strokes")
  expect notices(tab).is_empty() and tab.stored(:local, "scores") is none
}

test "a damaged link keeps the strokes before the damage, and says how many" {
  set_time_limit(120s)
  tab = open_stall("/?order=carrot&strokes=sB1-sC2-s2")
  expect game_shown(tab) == "Carrots first B C"
  expect notices(tab) == ["That link was damaged. 2 strokes were kept."]
  expect tab.address() == "/?order=carrot&strokes=sB1-sC2"
  tab.visit("/?order=carrot&strokes=sB1-xF-s21-xC")
  expect game_shown(tab) == "Carrots first B"
  expect notices(tab) == ["That link was damaged. 1 stroke was kept."]
}

const off_the_menu = "That link's order isn't on the menu, so here's another."

test "a link to an order that isn't on the menu says so" {
  set_time_limit(120s)
  tab = open_stall("/?order=speci&strokes=xC")
  expect game_shown(tab) == "Plain, for two" and notices(tab) == [off_the_menu]
  tab.visit("/?order=egg.")
  expect game_shown(tab) == "Egg kottu" and notices(tab).is_empty()
}

test "wherever a link is damaged, the strokes before that are kept, and any loss is told" {
  set_time_limit(120s)
  recipe = ["sB1", "sC2", "s21", "xC"]
  kept = each(0..=recipe.size)
  whole = recipe[..kept].join("-")
  notice = "That link was damaged. {kept.with_noun("stroke was", "strokes were")} kept."
  tab = open_stall()
  for (ending, loses_something) in [
    ("", false),
    ("-", false),
    ("%22).%20", false),
    ("%E2%80%A6%F0%9F%98%8B", false),  // An ellipsis and an emoji.
    ("-s", true),
    ("-s2.", true),
    ("--xA", true),
    ("-xa-xA", true),
    ("-xA.-xA", true),
    ("-%E0%B6%9A", true),  // A Sinhala letter.
  ] {
    tab.visit("/?order=carrot&strokes={whole}{ending}")
    is_told = loses_something and kept < recipe.size
    expect (ending, tab.count(css(".beat"))) == (ending, kept)
    expect (ending, notices(tab).join("")) == (ending, if is_told { notice } else { "" })
    expect tab.address() == "/?order=carrot&strokes={whole}"
  }
}

test "an order's name is read without its ending, and only a name that's unknown gets a notice" {
  set_time_limit(120s)
  tab = open_stall()
  chop(tab, "C")
  for (address, game, notice) in [
    ("/?order=carrot).&strokes=sB1", "carrot&strokes=sB1", ""),
    ("/?strokes=sB1&order=carrot%E3%80%82", "carrot&strokes=sB1", ""),
    ("/?order=carrots&strokes=sB1", "egg&strokes=", off_the_menu),
    ("/?order=.carrot&strokes=sB1-zz", "egg&strokes=", off_the_menu),
    ("/?order=carrot%C3%A9", "egg&strokes=", off_the_menu),
    ("/?order=.", "egg&strokes=", ""),
    ("/?strokes=sB1", "egg&strokes=", ""),
    ("/", "egg&strokes=", ""),
  ] {
    tab.visit(address)
    expect (address, tab.address(), notices(tab).join("")) == (address, "/?order={game}", notice)
  }
}

test "a link's notice waits to be read, and isn't given again" {
  set_time_limit(120s)
  tab = open_stall("/?order=carrot&strokes=sB1-sC2-s2")
  tab.hide()
  wait(1m)
  tab.show()
  expect notices(tab).size == 1
  tab.click("Dismiss")
  tab.click("Menu")
  tab.click(css(".dish:last-child"))
  tab.back()
  expect game_shown(tab) == "Carrots first B C" and notices(tab).is_empty()
  tab.reload()
  expect game_shown(tab) == "Carrots first B C" and notices(tab).is_empty()
}

test "a link whose & was written as &amp; opens its game" {
  set_time_limit(120s)
  tab = open_stall()
  for (link, game, notice) in [
    ("egg&amp;strokes=sC2", "egg&strokes=sC2", ""),
    ("egg&strokes=sC2&fbclid=abc", "egg&strokes=sC2", ""),
    ("egg&amp;amp;strokes=sC2-xC", "egg&strokes=sC2-xC", ""),
    (
      "carrot&amp;strokes=sB1-sC2-s2",
      "carrot&strokes=sB1-sC2",
      "That link was damaged. 2 strokes were kept.",
    ),
  ] {
    tab.visit("/?order={link}")
    expect (tab.address(), notices(tab).join("")) == ("/?order={game}", notice)
    expect tab.is_visible("Replay") == game.ends_with("xC") and tab.stored(:local, "scores") is none
  }
}

test "a link opens the same however its &s are escaped, and whatever unknown parts it has" {
  set_time_limit(120s)
  (order, strokes, game, notice_count) = each(
    ("egg).", "sC2%2DxC.", "egg&strokes=sC2-xC", 0),
    ("today", "xA-zz", "2027-03-01&strokes=xA", 1),
    ("2027-03-09", "xA", "plain&strokes=", 1),
  )

  tab = open_stall()
  for escapes in [0, 1, 3] {
    between = "&{"amp;".repeat(escapes)}"
    for parts in [
      ["order={order}", "strokes={strokes}"],
      ["strokes={strokes}", "order={order}", ""],
      ["from=mail", "order={order}", "ramp;strokes=xE", "strokes={strokes}", "strokes=xB"],
      ["amp;order=low", "order={order}", "", "strokes={strokes}#top", "order=low"],
    ] {
      link = "/?{parts.join(between)}"
      tab.visit(link)
      expect (link, tab.address(), notices(tab).size) == (link, "/?order={game}", notice_count)
    }
  }
}

// The notice is all on the screen, and over no other button and none of the griddle.
fn expect_notice_in_the_clear(tab: BrowserTab, width: Int, height: Int) {
  notice = css("[data-kind]")
  box = tab.bounding_box(notice)
  others = tab.bounding_boxes(css("#griddle, button:not([data-kind] *)"))
  expect (width, height, others.count(other => other.overlaps(box))) == (width, height, 0)
  expect is_all_in_view(tab, notice, width, height) and not tab.overflows_horizontally(notice)
}

test "a damaged link's notice covers nothing, and stays until another order opens" {
  set_time_limit(120s)
  (width, height) = each((390, 664), (360, 640), (667, 375), (1280, 800))
  tab = open_on_screen(width, height, "/?order=carrot&strokes=sB1-sC2-s2", has_mouse: width > 1000)
  expect_notice_in_the_clear(tab, width, height)
  tab.click("Undo")
  expect written(tab) == "sB1" and notices(tab) == ["That link was damaged. 2 strokes were kept."]
  tab.click("Menu")
  tab.click(css(".dish:first-child"))
  expect game_shown(tab) == "Plain, for two" and notices(tab).is_empty()
  tab.back()
  expect game_shown(tab) == "Carrots first B" and notices(tab).is_empty()
}

test "the notice that an order isn't ready goes with the order that opened in its place" {
  set_time_limit(120s)
  tab = open_on_screen(360, 640, "/?order=2027-03-09")
  expect game_shown(tab) == "Plain, for two"
  expect notices(tab) == ["That link's order isn't ready yet, so here's another."]
  chop(tab, "C")
  tab.press_in("Next order", "enter")
  expect game_shown(tab) == "Egg kottu" and notices(tab).is_empty()
  tab.visit("/?order=2027-03-09")
  expect_notice_in_the_clear(tab, 360, 640)
}

// There's one for each notice.
const bad_links = ["plain&strokes=xA-zz", "rice", "2027-03-09"]

test "each notice is in view and covers nothing, on any screen" {
  set_time_limit(120s)
  tab = open_on_screen(320, 280, "/?order={bad_links[each(0..bad_links.size)]}")
  for width in [320, 390, 568, 703, 704, 1055, 1056, 1920] {
    for height in [280, 375, 664, 1080] {
      tab.resize(width, height)
      expect_notice_in_the_clear(tab, width, height)
    }
  }
}

test "each notice outlasts any play on its order, and goes however another is opened" {
  set_time_limit(120s)
  link = bad_links[each(0..bad_links.size)]
  opener = each("Next order", css(".today"), css("#day-1"), css(".dish:last-child"))
  tab = open_stall("/?order={link}")
  told = notices(tab)
  for key in ["r", "b", "enter", "z", "b", "enter", "c", "enter"] { tab.press(key) }
  tab.press_in(beat(1), "delete")
  for target in ["Menu", css(".dish.current")] { tab.press_in(target, "enter") }
  expect written(tab) == "xC" and told.size == 1 and notices(tab) == told
  if opener != "Next order" { tab.click("Menu") }
  tab.click(opener)
  expect not tab.is_visible("Plain, for two") and notices(tab).is_empty()
  tab.back()
  expect tab.is_visible("Plain, for two") and notices(tab).is_empty()
}

test "a notice is in view even if its link's fragment names something further down" {
  set_time_limit(120s)
  tab = open_on_screen(390, 664, "/?order=carrot&strokes=sB1-zz#{each("griddle", "stroke-0")}")
  wait(1s)
  expect_notice_in_the_clear(tab, 390, 664)
}

test "a link that's mangled in some other way loses its strokes with no notice" {
  tab = open_stall("/?order=egg&amp%3Bstrokes=sC2")
  expect game_shown(tab) == "Egg kottu" and written(tab) == "" and notices(tab).is_empty()
}
