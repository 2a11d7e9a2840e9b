import ./heap { Poke, heap_of }

const on_top_log = Spot { column: 2.5, row: 1.5 }
const on_right_arrow = Spot { column: 3.5, row: 1.5 }
const top_log = Piece { first: 5, last: 6 }

fn stack() -> Heap { heap_of(".== ===..==") }

test "a drag pokes once it has gone far enough, and never pulls a log past one square" {
  (column, pull, side) =
    each((2.75, 0.25, none), (3.0, 0.5, some(Side.right)), (-40.0, -1.0, some(Side.left)))
  var hand = Hand()
  hand.press(stack(), on_top_log)
  hand.move_to(stack(), Spot { column, row: 0.5 })
  expect hand.piece(stack()) == top_log
  expect hand.pull(stack()) == pull
  expect hand.release(stack()) == side
  expect hand.pull(stack()) == 0.0
}

test "a blocked log hardly moves" {
  var hand = Hand()
  hand.press(stack(), Spot { column: 2.5, row: 0.5 })
  hand.move_to(stack(), Spot { column: 0.5, row: 0.5 })
  expect hand.pull(stack()) == -0.06
}

test "a tap chooses a log, and a tap on its arrow pokes it" {
  var hand = Hand()
  hand.press(stack(), on_right_arrow)
  expect hand.release(stack()) is none
  hand.press(stack(), on_top_log)
  expect hand.release(stack()) is none
  hand.press(stack(), on_right_arrow)
  expect hand.release(stack()) == :right
  expect hand.release(stack()) is none
}

test "a press has to both start and end on an arrow" {
  elsewhere = Spot { column: 7.5, row: 3.5 }
  (from, to) = each((on_right_arrow, elsewhere), (elsewhere, on_right_arrow))
  var hand = Hand()
  hand.choose(top_log)
  hand.press(stack(), from)
  hand.move_to(stack(), to)
  expect hand.release(stack()) is none
}

test "the keys go through the logs from the top, and wrap round" {
  var hand = Hand(), firsts = List<Int>()
  for step in [1, 1, 1, 1, -1] {
    hand.choose_next(stack(), step)
    firsts.push(hand.piece(stack())?.first else -1)
  }

  expect firsts == [5, 0, 3, 5, 3]
}

test "the hand keeps hold of a log whose end has burnt away" {
  turn = heap_of("++==").poked(Poke { column: 0, row: 0, toward: :right }) else panic("refused")
  var hand = Hand()
  hand.follow(turn.after, turn.piece)
  expect hand.piece(turn.after) == Piece { first: 2, last: 3 }
}
