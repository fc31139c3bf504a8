import test_tabs { css, role, wait }
import ./player { open_stall }

with test_tabs

test "the keyboard can find out how far each sweep reached, as the mouse can" {
  tab = open_stall("/?order=low&strokes=sC1-sC2")
  tab.focus("Hint")
  for described in ["Sweep columns B–D onto C", "Sweep columns A–E onto C"] {
    tab.press("tab")
    wait(500ms)
    expect tab.texts(role(:tooltip)) == [described]
  }

  tab.hover(css(".beat:first-child"))
  wait(500ms)
  expect tab.texts(role(:tooltip)) == ["Sweep columns B–D onto C"]
}
