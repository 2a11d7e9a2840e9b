import test_tabs { BrowserTab, css, wait }
import ./heap { Poke, heap_of }
import ./night { night_fires }
import ./player { Gesture, aim, choose_fire, finish, open_camp, pixel_of, point, score }
import ./wording { describe_scene }

test "a forecast has what catches, what crumbles and where logs land" {
  turn =
    heap_of("==== .++..*").poked(Poke { column: 0, row: 1, toward: :right }) else panic("refused")
  expect forecast_of(turn) == Forecast {
    catching: [3, 4],
    crumbling: [0, 1],
    landings: [Landing { column: 1, row: 0, length: 4 }],
  }
}

fn badge_at(tab: BrowserTab, column: F64, row: F64) -> Str {
  (x, y) = pixel_of(tab, column, row)
  color = tab.color_at(css("canvas"), x, y)
  match (color.r, color.g, color.b) {
    (255, 176, 46) => "flame"
    (226, 222, 218) => "cross"
    (168, 220, 255) => "dash"
    else => "none"
  }
}

// Looks for a dash along the top of a square.
fn has_outline(tab: BrowserTab, column: F64, row: F64) -> Bool {
  [0.0, 0.06, 0.12, 0.18].any(along => badge_at(tab, column + along, row + 0.43) == "dash")
}

test "aiming a poke marks the canvas, and looking away clears it" with test_tabs {
  tab = open_camp()
  choose_fire(tab, 2)
  point(tab, 2, 1)
  point(tab, 3, 1)
  wait(400ms)
  expect [5.0, 6.0, 7.0].map(column => badge_at(tab, column, 2.0)) == ["none", "flame", "flame"]
  expect badge_at(tab, 6.0, 1.0) == "cross"
  expect [6.0, 7.0].map(column => badge_at(tab, column, 0.0)) == ["none", "flame"]
  expect has_outline(tab, 5.0, 1.0) and not has_outline(tab, 5.0, 2.0)
  point(tab, 3, 3)
  wait(400ms)
  expect badge_at(tab, 6.0, 2.0) == "none" and score(tab) == "0 of 1"
}

test "the forecast is for the way that the log is aimed" with test_tabs {
  tab = open_camp()
  choose_fire(tab, 2)
  point(tab, 6, 2)
  tab.pointer_down()
  point(tab, 5, 2)
  wait(400ms)
  expect has_outline(tab, 4.0, 1.0) and not has_outline(tab, 8.0, 1.0)
  point(tab, 7, 2)
  wait(400ms)
  expect has_outline(tab, 8.0, 1.0) and not has_outline(tab, 4.0, 1.0)
}

test "Shift and an arrow key show the forecast, and spend no poke" with test_tabs {
  tab = open_camp()
  choose_fire(tab, 2)
  for key in ["down", "shift+left"] { tab.press(key) }
  wait(400ms)
  expect has_outline(tab, 4.0, 1.0) and not has_outline(tab, 8.0, 1.0)
  tab.press("shift+right")
  wait(400ms)
  expect has_outline(tab, 8.0, 1.0) and not has_outline(tab, 4.0, 1.0)
  tab.press("down")
  wait(400ms)
  expect not has_outline(tab, 8.0, 1.0) and score(tab) == "0 of 1"
}

test "each gesture shows any poke's forecast, and then makes that poke" with test_tabs {
  set_time_limit(120s)
  (gesture, fire) = (each(Gesture.all), night_fires[1])
  tab = open_camp()
  choose_fire(tab, 2)
  for poke in fire.start.pokes() {
    turn = fire.start.poked(poke) else panic("a listed poke was refused")
    forecast = forecast_of(turn)
    aim(tab, gesture, fire.start, poke)
    wait(400ms)

    // A log that's dragged takes its badges with it.
    for index, section in if gesture == :drag { turn.slid } else { turn.before } {
      badge = badge_at(tab, F64(section.column), F64(section.row))
      expect (badge == "flame") == forecast.catching.has(index)
      expect (badge == "cross") == forecast.crumbling.has(index)
    }

    for landing in forecast.landings {
      expect has_outline(tab, F64(landing.column), F64(landing.row))
    }

    expect score(tab) == "0 of 1"
    finish(tab, gesture, poke)
    expect tab.name_of(css("canvas")) == describe_scene(turn.after, fire.kettle)
    tab.press("z")
  }
}
