import test_tabs { css }
import ./player { open_stall }

with test_tabs

test "the help explains daily orders and the streak" {
  tab = open_stall()
  tab.click("How to play")
  expect tab.is_visible("Daily orders") and tab.is_visible("Your streak")
}

test "the help explains how to take a stroke out" {
  tab = open_stall()
  tab.click("How to play")
  expect tab.is_visible("Take a stroke out") and tab.has_text(css(".rules"), "Delete or Backspace")
}
