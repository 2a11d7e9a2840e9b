import test_tabs { css, open_tab, wait }

with test_tabs

test "the canvas shows an evening sky" {
  tab = open_tab("/")
  wait(100ms)
  sky = tab.color_at(css("canvas"), 300.0, 5.0)
  expect sky.a == 255 and sky.b > sky.r
}
