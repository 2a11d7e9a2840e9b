import test_tabs { BrowserTab, css }
import ./player { choose_fire, open_camp, play, score }

with test_tabs

fn showing(tab: BrowserTab) -> Text { "{tab.texts(css(".heading h2"))[0]}, {score(tab)}" }

test "a half-played fire is still there after a reload" {
  tab = open_camp()
  choose_fire(tab, 18)
  play(tab, "g1< b1< d3<")
  before = tab.name_of(css("canvas"))
  tab.reload()
  expect showing(tab) == "First Light, 3 of 6" and tab.name_of(css("canvas")) == before
}
