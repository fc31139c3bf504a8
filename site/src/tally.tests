import test_tabs { css, role, wait }
import ./player { open_stall }

with test_tabs

test "the keyboard can find out how far each sweep reached, as the mouse can" {
  tab = open_stall("/?order=low&strokes=sC1-sC2")
  tab.focus("Hint")
  for described in ["Sweep columns B–D onto C", "Sweep columns A–E onto C"] {
    tab.press("tab")
    wait(500ms)
    expect tab.texts(role(:tooltip)) == [described]
  }

  tab.hover(css(".beat:first-child"))
  wait(500ms)
  expect tab.texts(role(:tooltip)) == ["Sweep columns B–D onto C"]
}

test "a stroke's tooltip doesn't get in the way of the buttons that it covers" {
  tab = open_stall("/?order=special&strokes=sC1-sC2")
  tab.hover(css(".beat:first-child"))
  wait(500ms)
  (tip, button) = (tab.bounding_box(role(:tooltip)), tab.bounding_box("Start over"))
  expect tip.x < button.x + button.width - 10.0 < tip.x + tip.width
  tab.point_at("Start over", button.width - 10.0, tip.y + 5.0 - button.y)
  tab.pointer_down()
  tab.pointer_up()
  expect tab.count(css(".beat")) == 0
}
