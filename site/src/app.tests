import test_tabs { css }
import ./player { mark_at, open_camp }

with test_tabs

test "the canvas shows the first heap under an evening sky" {
  tab = open_camp()
  sky = tab.color_at(css("canvas"), 300.0, 5.0)
  expect sky.a == 255 and sky.b > sky.r
  expect [1, 2, 3, 5, 6, 7, 8].map(column => mark_at(tab, column, 2)).join("") == ".==.==."
  expect [3, 4, 5].map(column => mark_at(tab, column, 0)).join("") == "***"
}
