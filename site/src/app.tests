import test_tabs { css, open_tab }

test "the page opens on grass" with test_tabs {
  grass = open_tab("/").color_at(css("#field"), 5.0, 5.0)
  expect grass.g > grass.r > grass.b
}
