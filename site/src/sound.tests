import test_tabs
import ./player { open_stall }

test "the sound stays off after a reload" with test_tabs {
  tab = open_stall()
  tab.click("Turn the sound off")
  tab.reload()
  tab.click("Turn the sound on")
  expect tab.is_visible("Turn the sound off")
}
