import json
import random
import test_tabs { BrowserTab, css }
import ./heap { Heap, Poke }
import ./kettle { ruin_of }
import ./player { choose_fire, drag, open_camp, open_phone, score }
import ./wording { describe_scene }

type Step = good_poke | any_poke | undo | start_over | open_fire | hint | reload

// What the page should have: every heap since the fire was lit, the same for each fire that was
// left half played, and each fire's best win.
data Expected {
  index: Int = 0,
  heaps: List<Heap> = [night_fires[0].start],
  before_start_over: List<Heap>? = none,
  left: Map<Int, List<Heap>> = Map(),
  last_touched: Int = 0,
  best: Map<Text, Int> = Map(),
}

fn Expected.heap(self) -> Heap { @heaps[@pokes()] }
fn Expected.pokes(self) -> Int { @heaps.size - 1 }
fn Expected.can_undo(self) -> Bool { @pokes() > 0 or @before_start_over is not none }
fn Expected.is_won(self) -> Bool { night_fires[@index].kettle.fit(@heap()).is_rest() }
fn Expected.is_over(self) -> Bool { @is_won() or ruin_of(@heap()) is not none }

fn Expected.leave(edit self) {
  if @pokes() > 0 and not @is_over() { @left[@index] = @heaps }
}

fn Expected.open(edit self, index: Int) {
  @index = index
  @heaps = @left.swap_remove(index) else [night_fires[index].start]
}

fn Expected.poke(edit self, poke: Poke) {
  if @is_over() { return }
  @heaps.push(@heap().poked(poke)?.after else return)
  @before_start_over = none
  @last_touched = @index
  name = night_fires[@index].name
  if @is_won() and @pokes() < (@best.get(name) else 999) { @best[name] = @pokes() }
}

fn Expected.take_step(edit self, tab: BrowserTab, step: Step, edit rng: random.Rng) {
  match step {
    :good_poke | :any_poke => {
      pokes = @heap().pokes()
      poke = if step == :good_poke { night_fires[@index].route.get(@pokes()) } else { none }
      chosen = poke else pokes[rng.below(pokes.size)]
      drag(tab, chosen)
      @poke(chosen)
    }
    :undo => {
      tab.press("z")
      if not @can_undo() { return }
      @heaps = @before_start_over.take() else @heaps[..@pokes()]
      @last_touched = @index
    }
    :start_over => {
      tab.press("r")
      if @pokes() == 0 { return }
      @before_start_over = @heaps
      @heaps.truncate(1)
      @last_touched = @index
    }
    :open_fire => {
      index = rng.below(4)
      choose_fire(tab, index + 1)
      if index != @index { @before_start_over = none }
      @leave()
      @open(index)
      @last_touched = index
    }
    :hint => tab.press("h")
    :reload => {
      tab.reload()
      @before_start_over = none
      @leave()
      unwon = night_fires.find_where(fire => not @best.has(fire.name)) else 0
      @open(if @left.has(@last_touched) { @last_touched } else { unwon })
    }
  }
}

fn Expected.check(self, tab: BrowserTab) {
  expect tab.name_of(css("canvas")) == describe_scene(@heap(), night_fires[@index].kettle)
  expect score(tab) == "{@pokes()} of {night_fires[@index].par()}"
  expect tab.is_enabled("Undo") == @can_undo() and tab.is_enabled("Start over") == (@pokes() > 0)
  saved = tab.stored(:local, "scores") else `{"best":{}}`
  expect saved == `{"best":` + json.encode(@best) + "}"
}

test "any play agrees with a plain stack of heaps, and saves only its wins" with test_tabs {
  set_time_limit(300s)
  var rng = random.new(each(1, 2)), expected = Expected {}
  steps = Step.all[..] + [Step.good_poke, :good_poke, :any_poke, :any_poke, :any_poke, :undo, :undo]
  tab = open_phone()
  for _ in 0..50 {
    expected.take_step(tab, steps[rng.below(steps.size)], edit rng)
    expected.check(tab)
  }

  expect not expected.best.is_empty()
}

test "Undo takes a long win back a poke at a time, and leaves its score" with test_tabs {
  set_time_limit(120s)
  var rng = random.new(0), expected = Expected {}
  tab = open_camp()
  choose_fire(tab, 18)
  expected.open(17)
  for step in List.filled(6, Step.good_poke) + List.filled(7, Step.undo) {
    expected.take_step(tab, step, edit rng)
    expected.check(tab)
  }

  expect tab.stored(:local, "scores") == `{"best":{"First Light":6}}`
}
