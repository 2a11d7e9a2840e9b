# Let the Fire Settle

A campfire puzzle on a canvas. Nudge the logs so that they burn through in the right order, and collapse into a level rest for the kettle. There are eighteen fires, from dusk until dawn.

    stet run --watch    # serves it at http://127.0.0.1:8080
    stet test           # needs Node 22.15 or later, and Chromium
    stet prove
    stet release        # writes the site to site/dist

It's written in Stet, whose pages are experimental. It has only been tried in Chromium.

## How to play

Drag a log sideways, or tap it and then one of its arrows. While you hold a drag or point at an arrow, the fire shows what would catch, crumble and fall. On a keyboard, ↑ and ↓ choose a log, ← and → poke it, Z undoes, R starts over and H gives a hint.

Par is the fewest pokes that can win. It earns three stars, up to two pokes more earn two, and any other win earns one. Undo and hints are free, and the fires can be played in any order. The browser keeps your best scores, but not a fire that's half played. A new visit opens the first fire that you haven't won.

## The rules

1. A poke slides one piece one square, if it has room. Then the heap drops, the fire takes one step, and the heap drops again. A poke that's refused changes nothing.
2. In a step, a section burns if it touches both an ember and open air, and otherwise stays as it is. Burning takes it one stage along: wood, blazing ember, fading ember, ash.
3. Ash holds nothing up, so a log splits where it burns through. A piece with nothing under it falls straight down, whole, until it lands. Nothing overlaps, or falls through anything else.
4. Every section is accounted for as wood, ember or ash, and ash never burns again.
5. You win when each of the kettle's feet meets unburnt wood at the same height, everything between them lies lower, and that includes an ember with nothing on top of it.
6. A fire is called lost when it has no embers, or fewer than two sections of wood off the ground. It may be past winning before that, which a hint can often tell you.

The brief leaves some things open, and these are the choices made here.

- "Burns only while it has both air and a glowing neighbor" applies to embers as well as wood. So a lone or smothered ember glows for ever.
- Any empty square above the ground is open air, even one with logs all round it, since the heap is seen from the side. Squares don't touch at their corners.
- Logs never tip, so one section can hold up a whole piece. Logs on top of a poked one don't ride along.
- There's no move that just waits.

## What's proved, and what's tested

**Proved,** for every heap:

- Rules 1 to 5. The claims and the code share one definition of which sections make a piece, so the places where a log splits are only tested.
- A fire that's called lost has no rest, and no poke can change that.
- Working out a poke always comes to an end.
- Recording a win keeps the better score, and loses no other.

**Only tested:**

- Pokes agree with a second version of the rules, on random heaps.
- Every level can be won at par, and a full search finds nothing shorter.
- Hints, and the search behind them. It gives up after 1,000 heaps, and then says "no quick way" and not "can't be won".
- The forecast, the stars, and the three lines of the kettle's checklist taken one by one.
- All that the page does and shows: the mouse, touch and keys, Undo, saving, and the panel's figures. The tests read sample pixels of the logs, ash, kettle and marks back from the canvas.

The scenery has only been looked at. The sounds run in the tests, but nobody has listened to them.

## The code

It's all in site/src, with each file's tests beside it.

| Part | Files |
|-|-|
| The rules | section, fire, piece, gravity, heap, kettle, attempt, scores |
| The puzzles | sketch, level, levels, search, hint, forecast |
| Input and state | hand, commands, game |
| The picture | stage runs the canvas, director and playback say what each frame shows, and scene/ draws it |
| The rest of the page | app, panel, message, chooser, help, sheet, stars, soundtrack, synth |

To add a fire, sketch it in levels.stet with a winning route, naming each log by its leftmost square. The tests fail if the route doesn't win, or if there's a shorter one.

The page uses Stet's look, icons, dialog, tooltips, shortcuts and undo. It leaves out toasts, since a hint or a verdict has to stay beside the fire until the next poke.
