import test_tabs { css, open_tab, wait }

test "the globe is drawn in the middle of the sky" with test_tabs {
  tab = open_tab("/")
  wait(100ms)
  expect tab.color_at(css("#globe"), 640.0, 400.0).a == 255
  expect tab.color_at(css("#globe"), 100.0, 400.0).a == 0
}
