import test_tabs { BrowserTab, css, wait }
import ./player { chop, game_shown, notices, open_stall, said, wait_until, written }

with test_tabs

test "playing the serving stroke earns the stars, even in a borrowed game and by a hint" {
  tab = open_stall("/?order=egg&strokes=sC2-xC")
  expect tab.texts(css(".total")) == ["★ 0"]
  for key in ["z", "h", "enter"] { tab.press(key) }
  expect tab.texts(css(".total")) == ["★ 3"]
}

test "a damaged link opens with just the strokes that can be read" {
  (address, kept) = each(("/?order=rice&strokes=xA", 0), ("/?order=plain&strokes=xA-s", 1))
  tab = open_stall(address)
  expect tab.is_visible("Order 1 of 12") and tab.count(css(".beat")) == kept
}

test "a link's game ends on the stroke that serves the order" {
  set_time_limit(120s)
  tab = open_stall("/?order=plain&strokes=xC-{each("xA", "xB")}")
  expect said(tab) == "Served in 1 stroke, like the head cook!"
  expect tab.address() == "/?order=plain&strokes=xC"
}

test "a served link opens as it was sent, whatever was left on its end" {
  tab = open_stall("/?order=egg&strokes=sC2-xC{each(".", ").", "-zz")}")
  expect game_shown(tab) == "Egg kottu C C" and said(tab).starts_with("Served in 2 strokes")
  expect notices(tab).is_empty() and tab.stored(:local, "scores") is none
}

test "a damaged link keeps the strokes before the damage, and says how many" {
  set_time_limit(120s)
  tab = open_stall("/?order=carrot&strokes=sB1-sC2-s2")
  expect game_shown(tab) == "Carrots first B C"
  expect notices(tab) == ["That link was damaged. 2 strokes were kept."]
  expect tab.address() == "/?order=carrot&strokes=sB1-sC2"
  tab.visit("/?order=carrot&strokes=sB1-xF-s21-xC")
  expect game_shown(tab) == "Carrots first B"
  expect notices(tab) == ["That link was damaged. 1 stroke was kept."]
}

const off_the_menu = "That link's order isn't on the menu, so here's another."

test "a link to an order that isn't on the menu says so" {
  set_time_limit(120s)
  tab = open_stall("/?order=speci&strokes=xC")
  expect game_shown(tab) == "Plain, for two" and notices(tab) == [off_the_menu]
  tab.visit("/?order=egg.")
  expect game_shown(tab) == "Egg kottu" and notices(tab).is_empty()
}

test "wherever a link is damaged, the strokes before that are kept, and any loss is told" {
  set_time_limit(120s)
  recipe = ["sB1", "sC2", "s21", "xC"]
  kept = each(0..=recipe.size)
  whole = recipe[..kept].join("-")
  notice = "That link was damaged. {kept.with_noun("stroke was", "strokes were")} kept."
  tab = open_stall()
  for (ending, loses_something) in [
    ("", false),
    ("-", false),
    ("%22).%20", false),
    ("%E2%80%A6%F0%9F%98%8B", false),  // An ellipsis and an emoji.
    ("-s", true),
    ("-s2.", true),
    ("--xA", true),
    ("-xa-xA", true),
    ("-xA.-xA", true),
    ("-%E0%B6%9A", true),  // A Sinhala letter.
  ] {
    tab.visit("/?order=carrot&strokes={whole}{ending}")
    is_told = loses_something and kept < recipe.size
    expect (ending, tab.count(css(".beat"))) == (ending, kept)
    expect (ending, notices(tab).join("")) == (ending, if is_told { notice } else { "" })
    expect tab.address() == "/?order=carrot&strokes={whole}"
  }
}

test "an order's name is read without its ending, and only a name that's unknown gets a notice" {
  set_time_limit(120s)
  tab = open_stall()
  chop(tab, "C")
  for (address, game, notice) in [
    ("/?order=carrot).&strokes=sB1", "carrot&strokes=sB1", ""),
    ("/?strokes=sB1&order=carrot%E3%80%82", "carrot&strokes=sB1", ""),
    ("/?order=carrots&strokes=sB1", "egg&strokes=", off_the_menu),
    ("/?order=.carrot&strokes=sB1-zz", "egg&strokes=", off_the_menu),
    ("/?order=carrot%C3%A9", "egg&strokes=", off_the_menu),
    ("/?order=.", "egg&strokes=", ""),
    ("/?strokes=sB1", "egg&strokes=", ""),
    ("/", "egg&strokes=", ""),
  ] {
    tab.visit(address)
    expect (address, tab.address(), notices(tab).join("")) == (address, "/?order={game}", notice)
  }
}

test "a link whose & was written as &amp; opens its game" {
  set_time_limit(120s)
  tab = open_stall()
  for (link, game, notice) in [
    ("egg&amp;strokes=sC2", "egg&strokes=sC2", ""),
    ("egg&strokes=sC2&fbclid=abc", "egg&strokes=sC2", ""),
    ("egg&amp;amp;strokes=sC2-xC", "egg&strokes=sC2-xC", ""),
    (
      "carrot&amp;strokes=sB1-sC2-s2",
      "carrot&strokes=sB1-sC2",
      "That link was damaged. 2 strokes were kept.",
    ),
  ] {
    tab.visit("/?order={link}")
    expect (tab.address(), notices(tab).join("")) == ("/?order={game}", notice)
    expect tab.is_visible("Replay") == game.ends_with("xC") and tab.stored(:local, "scores") is none
  }
}

test "a link opens the same however its &s are escaped, and whatever unknown parts it has" {
  set_time_limit(120s)
  (order, strokes, game, notice_count) = each(
    ("egg).", "sC2%2DxC.", "egg&strokes=sC2-xC", 0),
    ("today", "xA-zz", "2027-03-01&strokes=xA", 1),
    ("2027-03-09", "xA", "plain&strokes=", 1),
  )

  tab = open_stall()
  for escapes in [0, 1, 3] {
    between = "&{"amp;".repeat(escapes)}"
    for parts in [
      ["order={order}", "strokes={strokes}"],
      ["strokes={strokes}", "order={order}", ""],
      ["from=mail", "order={order}", "ramp;strokes=xE", "strokes={strokes}", "strokes=xB"],
      ["amp;order=low", "order={order}", "", "strokes={strokes}#top", "order=low"],
    ] {
      address = "/?{parts.join(between)}"
      tab.visit(address)
      expect (address, tab.address(), notices(tab).size)
        == (address, "/?order={game}", notice_count)
    }
  }
}

test "a link that's mangled in some other way loses its strokes with no notice" {
  tab = open_stall("/?order=egg&amp%3Bstrokes=sC2")
  expect game_shown(tab) == "Egg kottu" and written(tab) == "" and notices(tab).is_empty()
}

test "a date opens its order up to tomorrow's, and any other date gets a notice" {
  set_time_limit(120s)
  not_ready = "That link's order isn't ready yet, so here's another."
  tab = open_stall()
  for (name, opened, heading, par, notice) in [
    ("2027-03-02", "2027-03-02", "Tuesday 2 March 2027", 4, ""),
    ("2027-03-01.", "2027-03-01", "Monday 1 March 2027", 3, ""),
    ("today", "2027-03-01", "Monday 1 March 2027", 3, ""),
    ("2027-03-03&strokes=xC", "plain", "Order 1 of 12", 1, not_ready),
    ("2026-12-31", "plain", "Order 1 of 12", 1, off_the_menu),
    ("2027-02-29", "plain", "Order 1 of 12", 1, off_the_menu),
    ("2027-3-1", "plain", "Order 1 of 12", 1, off_the_menu),
  ] {
    tab.visit("/?order={name}")
    expect (name, tab.address()) == (name, "/?order={opened}&strokes=")
    expect tab.texts(css(".heading small, .tally p")) == [heading, "0 strokes · par {par}"]
    expect (name, notices(tab).join("")) == (name, notice)
  }
}

test "a daily order's damaged link keeps what it can" {
  tab = open_stall("/?order=2027-02-28&strokes=xA-s31-s")
  expect tab.address() == "/?order=2027-02-28&strokes=xA-s31"
  expect notices(tab) == ["That link was damaged. 2 strokes were kept."]
}

// The ticket's title, its plates and shares, and all that's on the griddle.
fn order_shown(tab: BrowserTab) -> List<Text> { tab.texts(css(".ticket h2, .recipe, .heap")) }

test "today is the date where the player is, and a date's order is the same everywhere" {
  set_time_limit(120s)
  wait(11h)  // Until 20:00 UTC.
  colombo = open_stall("/?order=today", browser: "Colombo", zone: "Asia/Colombo", language: "si-LK")
  los_angeles =
    open_stall("/?order=today", browser: "LA", zone: "America/Los_Angeles", language: "en-US")
  expect colombo.address() == "/?order=2027-03-02&strokes="
  expect los_angeles.address() == "/?order=2027-03-01&strokes="
  expect order_shown(los_angeles) != order_shown(colombo)
  los_angeles.visit("/?order=2027-03-02")
  expect order_shown(los_angeles) == order_shown(colombo)
}

test "a date opens the same griddle a year later" {
  set_time_limit(120s)
  tab = open_stall("/?order=2027-02-28")
  first = order_shown(tab)
  wait_until(tab, "2028-03-01T09:00:00Z")
  tab.visit("/?order=today")
  expect tab.is_visible("Wednesday 1 March 2028")
  tab.visit("/?order=2027-02-28")
  expect order_shown(tab) == first
}
