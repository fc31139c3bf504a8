import test_tabs { css, open_tab }

with test_tabs

test "the center of the griddle glows, and its corners don't" {
  tab = open_tab("/")
  test_tabs.wait(100ms)
  width = tab.bounding_box(css("canvas")).width
  expect tab.color_at(css("canvas"), width * 0.5, width * 0.33).r > 150
  expect tab.color_at(css("canvas"), width * 0.33, width * 0.17).r < 70
}
