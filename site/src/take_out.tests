// What taking a stroke out does to the game and the scores. The offer's tests are in tally.tests.
import test_tabs { BrowserTab, becomes_true, css, role, wait }
import ./player {
  beat, chop, dish, drawn_in_row, drawn_stars, open_stall, pick, said, said_after_thought, standing,
  sweep, wait_until, written,
}

with test_tabs

test "strokes that would now come after the serving one go too, and one Undo brings them back" {
  set_time_limit(120s)
  tab = open_stall("/?order=plain&strokes=sB1-xC-xA-xE")
  tab.press_in(beat(1), "delete")
  expect written(tab) == "xC" and said(tab) == "Served in 1 stroke, like the head cook!"
  expect tab.stored(:local, "scores") == `{"fewest":{"plain":1}}`
  wait(1500ms)
  expect drawn_stars(tab) == 3
  expect becomes_true(5s, () => tab.texts(css(".sounding")) == ["C"])
  tab.press("z")
  expect written(tab) == "sB1-xC-xA-xE" and tab.count(css(".sounding")) == 0
}

test "one Undo puts back all that the page showed, whichever stroke was taken out" {
  set_time_limit(120s)
  game = each("special&strokes=sB1-xE-s32-xC", "carrot&strokes=sB1-sC2-s21-xC")
  tab = open_stall("/?order={game}")
  first = tab.screen()
  for number in 1..=4 {
    tab.press_in(beat(number), "delete")
    expect tab.count(css(".beat")) == 3
    tab.press("z")
    expect tab.screen() == first
  }
}

test "serving by taking a stroke out doesn't replace a better score" {
  tab = open_stall("/?order=plain&strokes=xA-xA-xC")
  tab.store(:local, "scores", `{"fewest":{"plain":1}}`)
  tab.press_in(beat(1), "delete")
  expect said(tab) == "Served in 2 strokes. The head cook takes 1."
  expect tab.stored(:local, "scores") == `{"fewest":{"plain":1}}`
}

test "a day that has counted still does, whatever is taken out once it has ended" {
  set_time_limit(120s)
  tab = open_stall("/?order=2027-03-01&strokes=sC2-x1-xC-s31")
  tab.press_in(beat(2), "delete")
  tab.press("z")
  wait_until(tab, "2027-03-02T09:00:00Z")
  for left in ["sC2-xC-s31", "sC2-s31"] {
    tab.press_in(beat(2), "delete")
    expect written(tab) == left and standing(tab) == "☆☆☆, 1 day, ★ 3, 0 of 36 stars"
  }
}

test "tomorrow's order, served by taking a stroke out, joins the streak when its day comes" {
  set_time_limit(120s)
  tab = open_stall("/?order=2027-03-02&strokes=x1-sD2-sC1-xC-x4")
  tab.press_in(beat(1), "delete")
  expect standing(tab) == "☆☆☆, 0 days, ★ 3, 0 of 36 stars"
  wait_until(tab, "2027-03-02T09:00:00Z")
  expect standing(tab) == "★★★, 1 day, ★ 3, 0 of 36 stars"
}

fn click_out(tab: BrowserTab, number: Int) {
  tab.click(beat(number))
  tab.click("Take out")
}

test "the heat is as if the stroke had never been played, and a reload keeps it so" {
  set_time_limit(120s)
  tab = open_stall("/?order=carrot&strokes=sB1-sC2-x1-s21")
  expect said(tab) == "Aiyo! Burned leek can't be served. Undo, or start over."
  click_out(tab, 3)
  for _ in 0..2 {
    expect tab.texts(css(".heap h3, .heap b")) == ["C2", "8 roti", "2 leek", "4 carrot"]
    for row, heat in ["1 step", "2 steps", "3 steps"] {
      expect tab.name_of(css(".heap li:nth-child({row + 1}) [role=img]")) == "{heat} of heat"
    }

    expect tab.is_visible("Nothing burned")
    tab.reload()
  }

  chop(tab, "C")
  expect said(tab) == "Served in 4 strokes, like the head cook!"
}

test "taking a stroke out during a replay can better a score, and unserving doesn't lose it" {
  set_time_limit(120s)
  tab = open_stall("/?order=egg")
  chop(tab, "A")
  sweep(tab, "A3", "C3")
  chop(tab, "C")
  expect written(tab) == "xA-sC2-xC" and tab.texts(css(".total")) == ["★ 2"]
  expect becomes_true(5s, () => tab.count(css(".sounding")) == 1)
  click_out(tab, 1)
  expect said(tab) == "Served in 2 strokes, like the head cook!" and tab.is_visible("Replay")
  expect tab.count(css(".sounding")) == 0 and tab.texts(css(".total")) == ["★ 3"]
  expect becomes_true(5s, () => tab.texts(css(".sounding")) == ["C"])
  click_out(tab, 1)
  expect written(tab) == "xC" and tab.is_visible("Hint") and not tab.is_visible("Share")
  expect drawn_in_row(tab, 3) == "A3 E3" and tab.count(css(".sounding")) == 0
  expect tab.stored(:local, "scores") == `{"fewest":{"egg":2}}`
}

test "on a phone, taking a stroke out serves a daily order, whose day counts if it hasn't ended" {
  set_time_limit(120s)
  (now, earned) = each(
    ("2027-03-01T10:00:00Z", "★★★, 1 day, ★ 3, 0 of 36 stars"),
    ("2027-03-02T10:00:00Z", "☆☆☆, 0 days, ★ 3, 0 of 36 stars"),
  )

  tab = open_stall("/?order=2027-03-01&strokes=sC2-x1-xC-s31", screen: (360, 740), has_touch: true)
  wait_until(tab, now)
  tab.tap(beat(2))
  tab.tap("Take out")
  expect said(tab) == "Served in 3 strokes, like the head cook!" and tab.is_visible("Challenge")
  expect standing(tab) == earned
  tab.tap("Undo")
  expect said(tab) == "Aiyo! Burned chili can't be served. Undo, or start over."
  expect standing(tab) == earned
}

test "an Undo that makes the order served again earns nothing" {
  (id, game, left) = each(("egg", "sC2-xC", "sC2"), ("2027-03-01", "sC2-xC-s31", "sC2-s31"))
  tab = open_stall("/?order={id}&strokes={game}")
  click_out(tab, 2)
  expect written(tab) == left and not tab.is_visible("Share")
  tab.click("Undo")
  expect written(tab) == game and tab.is_visible("Share") and tab.stored_keys(:local).is_empty()
}

test "taking a stroke out is no step for Back" {
  set_time_limit(120s)
  tab = open_stall("/?order=low&strokes=s32")
  pick(tab, dish("Plain, for two"))
  for mark in ["A", "E"] { chop(tab, mark) }
  click_out(tab, 1)
  tab.back()
  expect tab.is_visible("Low on gas") and written(tab) == "s32"
  tab.forward()
  expect tab.is_visible("Plain, for two") and written(tab) == "xE"
}

test "a hint doesn't say to undo when that would bring back a stroke that was taken out" {
  set_time_limit(120s)
  tab = open_stall("/?order=plain&strokes=xB-xA-xA-xA-xA-xA")
  click_out(tab, 1)
  tab.press("h")
  expect said_after_thought(tab)
    == "No quick finish from here. Take out the last 5 strokes and ask again."
  tab.focus(beat(5))
  for _ in 0..5 { tab.press("delete") }
  tab.press("h")
  expect said(tab) == "Try this: Chop column C."

  // Undo can take off the strokes that have been played since.
  for _ in 0..5 { chop(tab, "A") }
  tab.press("h")
  expect said_after_thought(tab) == "No quick finish from here. Undo 5 strokes and ask again."
}
