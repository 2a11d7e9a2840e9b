import test_tabs { BrowserTab, css }
import ./design { built, second_supper, supper }
import ./lighting { lit }
import ./player { give, open_phone }

with test_tabs

// The first and last columns that each of these shapes covers in one of your fires' pictures.
fn spans(tab: BrowserTab, place: Int, shape: Str) -> List<(Int, Int)> {
  picture = ".mine li:nth-child({place}) .thumbnail"
  if tab.count(css("{picture} {shape}")) == 0 { return [] }
  frame = tab.bounding_box(css(picture))
  square = frame.width / F64(columns)
  tab.bounding_boxes(css("{picture} {shape}")).map(
    box => (
      ((box.x - frame.x) / square + 0.3).floor().to_int_clamped(),
      ((box.x + box.width - frame.x) / square - 0.3).floor().to_int_clamped(),
    )
  )
}

test "on a phone, the pictures show a fire's feet, its fading embers and the break in a log" {
  set_time_limit(120s)
  var wider = built(supper)
  wider.move_left_foot(2)
  designs = [built(supper), built(second_supper), wider, built("{supper} e1+")]
  fires = designs.map(design => lit("Supper", design))
  expect fires.map(fire => fire.par()) == [2, 3, 1, 2]
  tab = open_phone()
  for number, fire in fires { give(tab, number, fire) }
  tab.click("Choose a fire")
  expect [1, 2, 3, 4].flat_map(at => spans(tab, at, ".kettle")) == [(3, 5), (3, 5), (2, 5), (3, 5)]
  expect spans(tab, 1, ".ember-blazing") == [(4, 4)] and spans(tab, 1, ".ember-fading") == []
  expect spans(tab, 4, ".ember-blazing") == [] and spans(tab, 4, ".ember-fading") == [(4, 4)]
  expect spans(tab, 1, ".log") == [(4, 6), (2, 6), (1, 2), (4, 7)]
  expect spans(tab, 2, ".log") == [(4, 6), (2, 6), (1, 2), (4, 5), (6, 7)]
  logs = tab.bounding_boxes(css(".mine li:nth-child(2) .log"))
  expect logs[3].y == logs[4].y and logs[4].x - (logs[3].x + logs[3].width) >= 3.0

  // An ember at the end of a log mustn't fill the break.
  ember = tab.bounding_box(css(".mine li:nth-child(1) .ember-blazing"))
  expect ember.x >= tab.bounding_boxes(css(".mine li:nth-child(1) .log"))[0].x
  expect tab.count(css(".fires .kettle")) == 18 and not tab.overflows_horizontally(css("dialog"))
}
