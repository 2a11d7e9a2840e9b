# Let the Fire Settle

This is a campfire puzzle that you play in a browser. You nudge logs so that they burn through in the right order and collapse into a level rest for the kettle, in as few pokes as you can. There are eighteen fires, from dusk until dawn, and you can build your own and share them by a link.

## Start it

The page is written in Stet, and needs Node 22.15 or later. Run this in the project's folder, and then open http://127.0.0.1:8080.

    stet run --watch

## Win the first fire

The kettle needs unburnt wood at the same height under both its feet, and a bare ember in the dip between them. Here is the first fire, with `=` for wood, `*` for a blazing ember and `+` for a fading one. The feet hang over columns d and f.

         Before            After g3<
          v v                v v
    3  ..==..==.          ..==.==..
    2  .===.===.          .==*.*==.
    1  ..=***=..          ..**+**..
       abcdefghi          abcdefghi

The right foot would land a row too low, so drag the top right log one square to the left. On a keyboard, press ↓, ↓ and ←. The log slides, the fire takes one step, and the page says "The kettle's on!" and gives you three stars.

That poke is written `g3<`, for the log's square and the way that it goes. You can try it without a browser too:

    $ stet eval site/src/attempt.tests 'attempt_after(night_fires[0], "g3<").outcome()'
    attempt_after(night_fires[0], "g3<").outcome() => won

Par is the fewest pokes that can win a fire. It earns three stars, up to two pokes more earn two, and any other win earns one. Undo and hints are free, and you can play the fires in any order. The question mark on the page explains the rest, and lists the keys.

## What's proved, and what's only tested

Stet's compiler proves these for every heap of logs.

- **Play.** Pokes, burning, falling, winning and losing follow [rules 1 to 6](#rules-that-must-always-hold), and working out a poke always ends. A log splits only where it has burnt through, and no poke could save a fire that's called lost. The kettle's checklist is right, and so are the marks that look ahead.
- **Undo and coming back.** The heap is always just what the counted pokes make of the first one, and the kettle never moves. A fire that you come back to has all the pokes that were read from storage, or none if one is refused or they end it.
- **Par.** A route that the search finds wins, and none is shorter. If it says that there's none, no run of pokes can win. It gives up only at the limit that it's given, and there's no win in the pokes that it has ruled out.
- **Hints.** A hint offers the next poke of the fire's own solution if you've kept to that, and otherwise the first of a shortest win. It never says to undo while two stars are left, and asks for just enough undos. It says "can't be won" only if that's true, and "too tangled" only on your own fire, when it couldn't rule out two stars.
- **Scores.** A new player has none. Only a win records one, the better one is kept, and the stars follow from it. One that beats par counts as none. Recording or forgetting one fire's score changes no other.
- **Building.** A log can be laid just when its squares are empty, and is joined to no other. Laying or removing one drops the heap and burns nothing, and changing a section changes nothing else. A draft has no ash, and its feet are two to four columns apart. Cutting an edit of its name short takes only from the end of what was entered.
- **Lighting.** A newly lit fire is the draft, and can be won at its par and in no fewer. A reason for refusing it is true, and the plainest comes first. Two fires count as the same only if their logs, embers and feet are.
- **Replacing and deleting.** A new version is the lit draft, with the new name or else the old, in the old version's place. Only a fire that has gone, a twin of the draft or failing storage can stop it. Something is stored before the old version is removed, and it succeeds only if that has gone. Deleting a fire, or replacing it with a different one, needs a yes. A renaming or a failed replacement never runs the code that clears a score and pokes.

Two rules are checked on every call, and are proved to be. A link opens only if it's just the one that would be written for its fire and name, and a saved fire is read only if its saved solution wins. A name's type can't hold more than 500 code points.

The proofs don't rule out a panic, or say that a search ever ends. They share two one-line helpers with the code, `Piece.has` and `Section.fills`. Everything below is only tested.

- **The page.** Tests in Chromium use the mouse, touch and keys, and read back the words, figures and sample pixels. They check that the page gives the rules the right values and shows what comes back, and they compare random play with a plain stack of heaps.
- **The night's fires.** Each is read correctly from its sketch, and has the right par. A second version of the rules, on a plain grid, agrees about that, and about random pokes and building.
- **Saving.** Scores, pokes and fires are saved, read back and kept apart, with several tabs at once, full storage and damaged data. The compiler checks that only the nine functions named in app.stet write to storage, but not what they write.
- **Your own fires.** The same fire is always recognized, every link that's written can be opened, and the search's limit is 100,000 heaps. Only deleting or replacing a fire takes it away, and just its own score and pokes go with it. Replacing never lengthens the list, a failure leaves the old fire as it was, and a renaming changes only the name.
- **Names.** An edit is told apart from the old name, and gets as much room as there is. Nine kinds of 400 KB name are sent, pasted and saved, and none may cost the page two seconds of work.
- **Sight and sound.** The fire is in sight on a screen 320 by 454, a turn plays back with no jump, and the sound stops when it's turned off.

The scenery and the small pictures' colors have only been looked at, and nobody has listened to the sound.

## Rules that must always hold

The [known limits](#known-limits) give the only exceptions.

1. A poke slides one piece one square, if it has room. Then the heap drops, the fire takes one step, and the heap drops again. A poke that's refused changes nothing.
2. In a step, a section burns if it touches both an ember and open air, and otherwise stays as it is. Burning takes it one stage along: wood, blazing ember, fading ember, ash. Any empty square above the ground is open air, even one with logs all round it.
3. Ash holds nothing up, so a log splits where it burns through. A piece with nothing under it falls straight down, whole, until it lands. Nothing overlaps, or falls through anything else.
4. Every section is accounted for as wood, ember or ash, and ash never burns again.
5. You win when each of the kettle's feet meets unburnt wood at the same height, everything between them lies lower, and that includes an ember with nothing on top of it.
6. A fire is called lost when it has no embers, or fewer than two sections of wood off the ground. It may be past winning before that, which a hint can often tell you.
7. Every fire that you can play can be won at its par, and in no fewer, whatever a link says.
8. A link opens exactly the fire that was shared.
9. Building, opening, replacing or deleting one fire never changes another's score or pokes. Damage to what's saved for one fire costs no other anything.
10. Tabs never lose each other's fires, or the pokes of different fires. One tab never changes the heap that another is showing.
11. A renaming changes nothing but the name, even if the fire is won or lost.
12. Replacing never makes your list longer. A replacement that's refused, declined or interrupted leaves the old fire just as it was.
13. No name, whether it's sent, typed or saved, can freeze the page.
14. Every fire opens with its kettle and heap in sight, and a win never scrolls them away, on screens as small as 320 by 454.

## The fine print

### What the brief left open

- "Burns only while it has both air and a glowing neighbor" applies to embers as well as wood, so a lone or smothered ember glows for ever.
- Squares don't touch at their corners, and there's no move that just waits.
- Logs never tip, so one section can hold up a whole piece. Logs on top of a poked one don't ride along.
- A fire that's lost in both ways is said to have gone out.
- No line of the kettle's checklist is met while a foot is over bare ground.

### Playing

- Drag a log sideways, or tap it and then one of its arrows. Holding a drag or pointing at an arrow shows what would catch, crumble and fall.
- ↑ and ↓ choose a log, ← and → poke it, and Shift with either looks ahead. Z undoes, R starts over and H gives a hint.
- You needn't wait for a turn to play out. A press takes the log that's drawn there, or in thin air the one that's about to land.
- Undo straight after Start over brings all the pokes back, until the next poke, another fire or a reload. Start over with no pokes does nothing.
- The page goes to its top whenever a fire opens or is won, even after a reload or the draft. Enter presses "Next fire" even if that's out of sight.
- Turning the sound off silences it at once, and a sound that was cut short doesn't come back.

### Hints

- While two stars are left, a hint searches one of the night's fires without limit. After that, it offers a poke only if it finds a win within 1,000 heaps.
- With no poke to offer, it gives the fewest undos after which a hint would offer one.
- On your own fire, a hint that gives up before it knows whether two stars are left says "This one's too tangled for a hint." Counting back passes over such heaps.
- A hint chooses its log for you, unless you've pointed at the fire or chosen a log during the wait. Any change of heap ends the hint, or the wait for it. The reason for a refused poke covers its words until you choose another log.

### What the browser keeps

- Each half-played fire keeps its pokes, which the list counts and Undo can go back through. A won or lost fire starts afresh when it's next opened.
- A visit or a reload opens the fire that was last picked or played, if that's half played, and otherwise the first that isn't won. It never opens the draft.
- If two tabs play the same fire, the last change is kept. But a tab keeps the pokes that it's showing if you pick that fire again, and its list counts those.
- A fire starts afresh if its saved pokes can't be read, if the rules refuse one, or if they win or lose it, which earns no score.
- Each fire's best score is kept. A saved one that isn't a whole number, or beats par, counts as none, and the next win there replaces it.
- A damaged fire is left out of the list. Lighting it again brings it back, with its score and pokes.
- If the browser won't store pokes or a new fire, the page says so, and keeps them until a reload. It tries the pokes again at that fire's next change, and the fire when any is lit, received, replaced or deleted.

In local storage, the keys are "scores", "muted", "last fire", "draft", "draft name", and one such as "pokes/The Big Kettle" for each half-played fire, which holds a route such as `c1> b3>`. Each of your own fires goes by a code in place of its name, which is a mark for each square and then the feet. It's kept under "fire/" and that code, with its place in the list, its name, a shortest win and a checksum.

### Building

- "Build a fire" opens your one draft, which is the same in every tab, and lasts through lighting, replacing and reloading. At first it's empty, with the feet at d and f.
- Drag along empty squares of a row to lay a log, which stays separate from any that it meets end to end. The other tools remove a log, or make a section wood, blazing or fading. After each change the heap drops, but nothing burns.
- The arrow keys choose a square, L begins a log and ends it, X removes one, and W, B and F make wood, blazing and fading. Z undoes, and Escape gives up a log or goes back to play.
- The feet are two to four columns apart, so moving one may take the other along.
- Clearing the hearth takes only the logs. Copying the fire in play brings its first heap and feet, but not its name.
- Undo takes these changes back one at a time, until a reload or a change in another tab. Naming isn't a step, and nor is anything that's refused or changes nothing.

### Names

- A name is trimmed, and is "My fire" if it's blank. It has at most 30 characters and 500 code points. An emoji, or a letter with its accents, is one character.
- What you type or paste is cut short at a whole character, and the rest of the field stays, unless it was selected. Spaces at the field's ends count toward the 500, but not the 30. An input method's word is cut once it's finished.
- A link whose name is too long can't be read. A saved name with over 500 code points counts as blank.

### Lighting and replacing

- "Light it", or Enter in the name's field, works out par, adds the fire to "Your fires", and opens it. Or it gives the first of these that's true: there's no ember, there's too little wood off the ground, the kettle can already rest, no run of pokes can win, or it's too tangled.
- Every search on your own fires gives up once it has met 100,000 different heaps, counting the first but none that's won or lost. "Too tangled" says the most pokes for which a win was ruled out.
- Two of your fires are the same when their logs, embers and feet are. Lighting or receiving one that you have opens it, with its old name, score and pokes. A copy of one of the night's fires is separate from it.
- While the fire in play is yours, "Replace" checks the draft in the same way, puts it in that fire's place, and opens it. It takes the draft's name, unless that's blank.
- If only the name differs, that's a renaming. Nothing is asked, and other tabs show the new name. Otherwise the page asks, once the draft has passed the check. The old version then goes as if it were deleted, and the new one starts with no score or pokes.
- "Replace" says why it can't go ahead if the browser won't store the fire, if the draft is the same as another of yours, or if the old fire has gone. If that goes during the wait or the question, in any tab, the page says so at once.
- Changing the draft or its name, or leaving it, ends the wait, the question and the verdict. Of "Light it" and "Replace", the later press counts.

### Your list, and links

- You can keep any number of fires. Their stars don't count toward the night's 54, and a win offers the link in place of "Next fire".
- Each small picture shows the kettle's legs down to what they would meet, and a break between logs that lie end to end. A blazing ember is yellow, and a fading one is red and hollow.
- Deleting a fire asks first, and takes its score and pokes. If you're on it, you go to the night's first unwon fire, or fire 1. Another tab that's on it says that it has gone, and saves nothing for it.
- "Copy link" gives an address whose fragment holds the fire and its name, with no solution and no par. If it can't be copied, it's shown.
- Anything after a # is taken for a link, and leaves the address at once. Its fire is checked as "Light it" does. Meanwhile the page shows the fire that it otherwise would, and going to a fire or the draft ends the wait.
- A link that's cut short, unreadable or refused adds nothing, and says why until the next poke or another fire.

## Measured waits

These are from Chromium on a four-core Linux machine, and a phone will be slower. A worker does the searching, so the fire keeps moving meanwhile.

| What | How long |
|-|-|
| A hint after any first poke of the night's fires | It takes at most 5.6 seconds and about 400 MB, on fire 14 after `c2<`. Only five of the 163 take over a second. |
| A hint that counts back through thirty aimless pokes | It takes about a second. On your own fire, each heap that's too tangled adds about as long as lighting a tangle. |
| "Light it", on 73 crowded hearths | It takes at most 9.6 seconds and 306 MB, and no frame takes over 67 ms. There may be worse hearths. |
| Opening the list | It takes 0.3 seconds with 100 fires of your own, and 2 seconds with 1,000. |
| Replacing one of 1,000 fires | It takes 0.2 seconds after the yes. |
| Refusing a link with a 400 KB name | It takes half a second. |

## Known limits

- Stet's pages are experimental, and this one has only been tried in Chromium, with phones emulated.
- If the browser can't load the worker that searches, the page stands still until a hint or a par has been worked out.
- Replacing stores the new version before it removes the old, so storage needs room for both. A browser can't make those one write, and if it's killed between them you have both fires.
- A saved fire's par isn't worked out again, and rests on a checksum. That shows damage, but wouldn't stop someone who rewrote both in their own browser's storage.
- If storage refuses even removals, a deleted fire is back after a reload, and the page says only that changes couldn't be saved.
- A win that storage refused is dropped when another tab saves one.
- The letter keys need a Latin layout.
- If an input method enters too much in the middle of a name, as one piece that ends in a line break or has about a thousand letters or more, the end of the name can be lost. With the caret before "time" in "Tea time", 40 of "x" and a line break leave "Tea ", 23 of "x" and "ime". An ordinary paste keeps "time".

## The code

These commands check, measure and release the page.

    stet test               # needs Chromium
    stet test --scripts     # also tries the built page, which needs Python 3.10 or later
    stet prove
    slow/hint_waits.py      # times the hints, after `stet build`
    slow/lighting_waits.py  # times "Light it" and measures its memory, on Linux
    stet release            # writes the site to site/dist

The program is in site/src, and most files have their tests beside them. A "fire" is always one puzzle, and "level" only means at the same height.

| Part | Files |
|-|-|
| The rules | section, burning, piece, gravity, heap, kettle, attempt, scores |
| The puzzles | fire, night for the eighteen, sketch, search, shape, hint, forecast |
| Why the search misses nothing | alike, proofs/search |
| Your own fires | design, name, plan, lighting, replacement, and link, saved_fire and seal for their texts |
| Playing | game for the fire in play, hand for the pointer, commands for the keys |
| Building | draft for the design and its Undo, toolbox for the tool, workshop for lighting and replacing |
| What's saved | scoreboard for scores, shelf for pokes, collection for your fires, and upkeep, which keeps those in step when a fire is added, deleted or replaced |
| Going places | navigation for going to a fire or the draft, and sharing for links |
| The picture | canvas runs it, director and playback say what each frame shows, scene/ draws it, and wording describes it |
| The rest of the page | app, panel, builder, message, chooser, thumbnail, help, sheet, stars, soundtrack, synth |
| Other tests | player.tests has the page tests' helpers, and model.tests the plain grid. progress.tests, replacing.tests and sight.tests each cross several files. The scripts in test/, at the project's top, use real tabs, workers and audio. |

To add a fire, sketch it in night.stet with a winning route, naming each log by its leftmost square. The tests fail if the route doesn't win, or if there's a shorter one.

Spec functions, model.tests, `Expected` in game.tests and `is_within_limits` in builder.tests look like copies of the code that they check. Keep them separate, or one slip would change both. The `tested claim` lines are checked after every event of a page test, but not in the released page.

The page uses Stet's look, icons, dialog, tooltips and shortcuts, and undo for the draft. It leaves out toasts, since a hint, a verdict or a link's refusal has to stay beside the fire until the next poke. Play doesn't use undo, since a fire's pokes are already its history.
