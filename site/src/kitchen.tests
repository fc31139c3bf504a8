import test_tabs { becomes_true, css, wait }
import ./player { beat, drawn_stars, open_stall, said, standing, wait_until, written }

with test_tabs

test "strokes that would now come after the serving one go too, and one Undo brings them back" {
  set_time_limit(120s)
  tab = open_stall("/?order=plain&strokes=sB1-xC-xA-xE")
  tab.press_in(beat(1), "delete")
  expect written(tab) == "xC" and said(tab) == "Served in 1 stroke, like the head cook!"
  expect tab.stored(:local, "scores") == `{"fewest":{"plain":1}}`
  wait(1500ms)
  expect drawn_stars(tab) == 3
  expect becomes_true(5s, () => tab.texts(css(".sounding")) == ["C"])
  tab.press("z")
  expect written(tab) == "sB1-xC-xA-xE" and tab.count(css(".sounding")) == 0
}

test "one Undo puts back all that the page showed, whichever stroke was taken out" {
  set_time_limit(120s)
  game = each("special&strokes=sB1-xE-s32-xC", "carrot&strokes=sB1-sC2-s21-xC")
  tab = open_stall("/?order={game}")
  first = tab.screen()
  for number in 1..=4 {
    tab.press_in(beat(number), "delete")
    expect tab.count(css(".beat")) == 3
    tab.press("z")
    expect tab.screen() == first
  }
}

test "serving by taking a stroke out doesn't replace a better score" {
  tab = open_stall("/?order=plain&strokes=xA-xA-xC")
  tab.store(:local, "scores", `{"fewest":{"plain":1}}`)
  tab.press_in(beat(1), "delete")
  expect said(tab) == "Served in 2 strokes. The head cook takes 1."
  expect tab.stored(:local, "scores") == `{"fewest":{"plain":1}}`
}

test "a day that has counted still does, whatever is taken out once it has ended" {
  set_time_limit(120s)
  tab = open_stall("/?order=2027-03-01&strokes=sC2-x1-xC-s31")
  tab.press_in(beat(2), "delete")
  tab.press("z")
  wait_until(tab, "2027-03-02T09:00:00Z")
  for left in ["sC2-xC-s31", "sC2-s31"] {
    tab.press_in(beat(2), "delete")
    expect written(tab) == left and standing(tab) == "☆☆☆, 1 day, ★ 3, 0 of 36 stars"
  }
}

test "tomorrow's order, served by taking a stroke out, joins the streak when its day comes" {
  set_time_limit(120s)
  tab = open_stall("/?order=2027-03-02&strokes=x1-sD2-sC1-xC-x4")
  tab.press_in(beat(1), "delete")
  expect standing(tab) == "☆☆☆, 0 days, ★ 3, 0 of 36 stars"
  wait_until(tab, "2027-03-02T09:00:00Z")
  expect standing(tab) == "★★★, 1 day, ★ 3, 0 of 36 stars"
}
