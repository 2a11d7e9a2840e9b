import json
import random
import test_tabs { BrowserTab, css }
import ./heap { Heap, Poke }
import ./kettle { ruin_of }
import ./player { choose_fire, drag, open_camp, point, score }
import ./wording { describe_scene }

type Step = good_poke | any_poke | undo | start_over | open_fire | hint | reload

// What the page should have: every heap since the fire was opened, and each fire's best win.
data Expected { fire: Int = 0, heaps: List<Heap> = [levels[0].start], best: Map<Text, Int> = Map() }

fn Expected.heap(self) -> Heap { @heaps[@pokes()] }
fn Expected.pokes(self) -> Int { @heaps.size - 1 }
fn Expected.is_won(self) -> Bool { levels[@fire].kettle.fit(@heap()).is_rest() }
fn Expected.is_over(self) -> Bool { @is_won() or ruin_of(@heap()) is not none }

fn Expected.open(edit self, fire: Int) {
  @fire = fire
  @heaps = [levels[fire].start]
}

fn Expected.poke(edit self, poke: Poke) {
  if @is_over() { return }
  @heaps.push(@heap().poked(poke)?.after else return)
  name = levels[@fire].name
  if @is_won() and @pokes() < (@best.get(name) else 999) { @best[name] = @pokes() }
}

fn Expected.take_step(edit self, tab: BrowserTab, step: Step, edit rng: random.Rng) {
  match step {
    :good_poke | :any_poke => {
      pokes = @heap().pokes()
      poke = if step == :good_poke { levels[@fire].route.get(@pokes()) } else { none }
      chosen = poke else pokes[rng.below(pokes.size)]
      drag(tab, chosen)
      @poke(chosen)
    }
    :undo => {
      tab.press("z")
      if @pokes() > 0 { @heaps.pop() }
    }
    :start_over => {
      tab.press("r")
      @open(@fire)
    }
    :open_fire => {
      fire = rng.below(4)
      choose_fire(tab, fire + 1)
      if fire != @fire or @is_over() { @open(fire) }
    }
    :hint => tab.press("h")
    :reload => {
      tab.reload()
      @open(levels.find_where(fire => not @best.has(fire.name)) else 0)
    }
  }
}

fn Expected.check(self, tab: BrowserTab) {
  expect tab.name_of(css("canvas")) == describe_scene(@heap(), levels[@fire].kettle)
  expect score(tab) == "{@pokes()} of {levels[@fire].par()}"
  expect tab.is_disabled("Undo") == (@pokes() == 0)
  saved = tab.stored(:local, "scores") else `{"best":{}}`
  expect saved == `{"best":` + json.encode(@best) + "}"
}

test "any play agrees with a plain stack of heaps, and saves only its wins" with test_tabs {
  set_time_limit(180s)
  var rng = random.new(each(1, 2)), expected = Expected {}
  steps = Step.all[..] + [Step.good_poke, :good_poke, :any_poke, :any_poke, :any_poke, :undo, :undo]
  tab = open_camp()

  // A phone's small canvas is the quickest to paint.
  tab.resize(360, 740)
  for _ in 0..50 {
    expected.take_step(tab, steps[rng.below(steps.size)], edit rng)
    expected.check(tab)
  }

  expect not expected.best.is_empty()
}

test "Undo takes a long win back a poke at a time, and leaves its score" with test_tabs {
  set_time_limit(120s)
  var rng = random.new(0), expected = Expected {}
  tab = open_camp()
  choose_fire(tab, 18)
  expected.open(17)
  for step in List.filled(6, Step.good_poke) + List.filled(7, Step.undo) {
    expected.take_step(tab, step, edit rng)
    expected.check(tab)
  }

  expect tab.stored(:local, "scores") == `{"best":{"First Light":6}}`
}
