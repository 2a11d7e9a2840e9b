import ./heap { heap_of }

fn fit_of(sketch: Str) -> Fit { Kettle { left: 0, right: 2 }.fit(heap_of(sketch)) }

test "two level supports over an ember are a rest" {
  expect fit_of("=.= =*=").is_rest()
  expect fit_of("=.= *.* =+=").is_rest()
}

test "a burning support won't do" {
  expect fit_of("*.= =*=") == Fit { has_wood: false, is_level: true, has_embers: true }
}

test "supports at two heights won't do" {
  expect fit_of("= =.= =*=") == Fit { has_wood: true, is_level: false, has_embers: true }
}

test "the ember has to be bare, between the feet and below them" {
  sketch = each("=.= === =*=", "=.= ===*", "=*= ===", "=.= *.*", ".* === ===")
  expect fit_of(sketch) == Fit { has_wood: true, is_level: true, has_embers: false }
}

test "the ground is no support" {
  expect fit_of(".*") == Fit { has_wood: false, is_level: false, has_embers: false }
}

test "a wide kettle needs just one ember, but all of the dip has to be clear" {
  wide = Kettle { left: 0, right: 3 }
  expect wide.fit(heap_of("=..= =.*=")).is_rest()
  expect not wide.fit(heap_of("==.= ==*=")).is_rest()
}

test "a fire is ruined without an ember, or without two sections of wood off the ground" {
  expect ruin_of(heap_of("== ==")) == :gone_out
  expect ruin_of(heap_of("=* ====")) == :burnt_flat
  expect ruin_of(heap_of("== ==+")) is none
}
