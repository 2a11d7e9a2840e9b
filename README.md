# Let the Fire Settle

A campfire puzzle on a canvas. Nudge the logs so that they burn through in the right order, and collapse into a level rest for the kettle. There are eighteen fires, from dusk until dawn, and you can build your own and share them by a link.

    stet run --watch        # serves it at http://127.0.0.1:8080
    stet test               # needs Node 22.15 or later, and Chromium
    stet test --scripts     # also tries the built page, which needs Python 3.10 or later
    stet prove
    slow/hint_waits.py      # times the hints, after `stet build`
    slow/lighting_waits.py  # times "Light it" and measures its memory, on Linux
    stet release            # writes the site to site/dist

It's written in Stet.

## How to play

Drag a log sideways, or tap it and then one of its arrows. While you hold a drag or point at an arrow, the fire shows what would catch, crumble and fall. You needn't wait for a turn to play out: a press takes the log that's drawn there, or in thin air the one that's about to land. On a keyboard, ↑ and ↓ choose a log, ← and → poke it, Shift with ← or → shows what that poke would do, Z undoes, R starts over and H gives a hint.

Par is the fewest pokes that can win. It earns three stars, up to two pokes more earn two, and any other win earns one. Undo and hints are free, and the fires can be played in any order.

On a short screen the page scrolls. It goes to the top, where the kettle and the heap are in sight, whenever a fire opens or is won, even after a reload or on coming back from the draft. You may then have to scroll to "Next fire", but Enter still presses it. That holds for screens as small as 320 by 454.

Turning the sound off silences it at once, and turning it on again doesn't bring back a sound that was cut short.

### Hints

The times here are for the night's fires, whose searches have no limit while two stars are left.

- While playing on can still earn two stars or more, a hint offers the first poke of a shortest win. Otherwise it offers one only if it finds a win within 1,000 heaps.
- When it has no poke to offer, it gives the fewest undos after which a hint would offer one.
- The fire keeps moving while a hint is worked out, and any change of heap ends the wait.
- The longest wait after any first poke is **5.6 seconds**, on fire 14 after `c2<`, and only five of the 163 take over a second. That search needs about 400 MB. Counting back takes a search for each different heap on the way, which came to about a second for thirty aimless pokes. These are from Chromium on a four-core Linux machine, and a phone will be slower.
- A hint chooses its log for you, unless you've pointed at the fire or chosen a log while it was being worked out. It lasts until the heap changes. The reason for a refused poke covers its words until you choose another log.

### What the browser keeps

- Each fire that's neither won nor lost keeps its pokes through reloads and visits to other fires. Undo still goes back through them, one at a time. The list of fires shows how many pokes each half-played one has.
- A won or lost fire starts afresh when it's next opened, which renaming it doesn't do.
- A new visit opens the fire that was last picked or played, if that's half played, and otherwise the first that isn't won.
- Undo straight after Start over brings all the pokes back. That chance ends with the next poke, another fire or a reload. Start over with no pokes does nothing.
- Tabs on different fires never erase each other's pokes. On the same fire, the last change is the one kept. One tab never changes the heap that another is showing.
- Picking the fire that you're on changes nothing, unless it's won or lost. So the list counts the pokes that this tab is showing for it, even if another tab has saved others.
- If a fire's saved pokes can't be read, or the rules refuse one, that fire alone starts afresh. So does one whose saved pokes win or lose it, which earns no score.
- If the browser won't store a fire's pokes, the page says so, keeps them until a reload, and tries again at that fire's next change.
- Each fire's best score is kept. A saved one that isn't a whole number, or is below its fire's par, counts as no score, and the next win there replaces it. It never costs another fire its score.

In local storage, the keys are "scores", "muted", "last fire", "draft", "draft name", and one such as "pokes/The Big Kettle" for each half-played fire, which holds a route such as `c1> b3>`. Each of your own fires goes by a code in place of its name, which is a mark for each square and then the feet. It's kept under "fire/" and that code, with its place in the list, its name, a shortest win and a checksum.

## Your own fires

### Building

- "Build a fire" opens your draft. There's one draft, which is the same in every tab, and lasts through lighting, leaving and reloading. At first it's empty, with the kettle's feet at d and f.
- Pick a tool, and then drag along a row to lay a log, or tap a square. On a keyboard, the arrows choose a square, L begins a log and ends it, X removes one, W, B and F make wood, blazing and fading, Z undoes, and Escape gives up a log or goes back to play. A reload is an ordinary visit, so it doesn't open the draft.
- A log is laid along empty squares of one row, and stays separate from any that it meets end to end. A log can be removed, and any section made wood, blazing or fading. After each change the heap drops, but nothing burns.
- The feet are two to four columns apart. Moving one takes the other along, if it has to.
- Clearing the hearth leaves the feet and the name. Copying the fire that you were playing takes its first heap and feet, and leaves the name.
- Undo takes these changes back one at a time, until a reload or a change in another tab. Something that's refused or changes nothing isn't a step, and nor is naming.
- A name is trimmed, has at most 30 characters, and is "My fire" if it's blank. An emoji, or a letter with its accents, is one character.
- A name also has at most 500 Unicode code points. A link with a longer one can't be read. One that's already saved with more counts as blank, so its fire is "My fire", and keeps its place, score and pokes.
- When there's no room under either limit, what you type or paste is cut short, at a whole character. What was in the field stays, unless it was selected. Spaces at either end of the field count toward the 500, but not the 30. An input method's word is cut once it's finished.

### Lighting and playing

- "Light it" works out par, adds the fire to "Your fires", and opens it. Or it gives the first of these that's true: there's no ember, there's too little wood off the ground, the kettle can already rest, no run of pokes can win, or it's too tangled.
- Every search on your own fires gives up once it has met 100,000 different heaps. The first heap counts, and those that are won or lost don't. "Too tangled" says the most pokes for which a win was ruled out.
- The page keeps moving meanwhile. Changing the draft, even its name, or leaving it ends the wait.
- The longest wait on 73 crowded hearths was **9.6 seconds**, and the most memory that a search added was **306 MB**. No frame took over 67 ms. Nearly all of those hearths had a separate log in each filled square, and there may be worse ones. These are from Chromium on a four-core Linux machine, and a phone will be slower.
- Your fires play as the night's do, but their stars don't count toward the 54, and a win offers the link in place of "Next fire".
- A hint that gives up before it knows whether two stars are left says "This one's too tangled for a hint." When a hint counts back, it passes over any heap where it would say that, and each of those takes about as long as lighting a tangle.
- Two of your fires are the same when their logs, embers and feet are. Lighting or receiving one that you have opens it, with its old name, score and pokes. A copy of one of the night's fires is separate from it.

### Replacing

- While the fire that you were playing is one of yours, the builder has a button such as "Replace “Supper”". It checks the draft as "Light it" does, with the same wait and refusals. Then the draft takes that fire's place in the list, and opens. The draft stays as it was.
- The fire takes the draft's name, or keeps its own if the draft's is blank.
- If the logs, embers and feet are unchanged, it's only renamed. Nothing is asked, and you come back to the fire just as you left it, even if it's won or lost. Another tab that's on it shows the new name, and plays on.
- Otherwise it asks first, once the draft has passed the check. The old version goes, with its score and pokes, and another tab that's on it behaves as after a deletion. The new one starts with none, even if a damaged copy of it had left some.
- It says why, and changes nothing, if the browser won't store it, if the old fire has gone meanwhile, or if the draft is the same as another of your fires. That one has a place, a score and pokes of its own, which replacing mustn't touch.
- If the old fire is deleted or replaced during the wait or the question, in any tab, that ends at once, and the page says that the fire is no longer among yours.
- Whatever ends the wait also takes the question away. Pressing "Light it" or "Replace" ends the other's wait, and Enter in the name's field still means "Light it".
- With 1,000 fires, replacing one takes 0.2 seconds after the yes.

### Sharing and keeping

- "Copy link" gives an address whose fragment holds the fire and its name, with no solution and no par. If it can't be copied, it's shown.
- Opening a link checks its fire as "Light it" does. Meanwhile the page shows what an ordinary visit would, and picking a fire or building one ends the wait.
- A link that's cut short, unreadable or refused says why, until the next poke or another fire, and adds nothing. Anything after a # is taken for a link. If it was pasted into an open tab, that stays on its fire.
- A link is taken out of the address as soon as it's seen, so a reload is an ordinary visit.
- Deleting a fire asks first, and takes its score and pokes. If you're on it, you go to the night's first unwon fire, or fire 1. Another tab that's on it keeps its heap, says that the fire has gone, and saves nothing for it.
- Tabs never lose each other's fires. A saved fire that's damaged is left out of the list, and costs no other. Lighting it again brings it back, with its score and pokes.
- If the browser won't store a fire, the page says so, and keeps it until a reload. It tries again when any fire is lit, received, replaced or deleted.
- Each small picture in the list, the night's too, shows the kettle's legs down to what its feet would meet, and a break between logs that lie end to end. A blazing ember is yellow, and a fading one is red and hollow.
- There's no limit on how many you keep. The list takes 0.3 seconds to open with 100 of them, and 2 seconds with 1,000.

These must always hold:

- Every fire that you can play can be won at its par, and in no fewer, whatever a link says.
- A link opens exactly the fire that was shared.
- Building, opening, replacing or deleting one fire never changes another's score or pokes.
- No name, whether it's sent, typed or saved, can freeze the page.
- Every fire opens with its kettle and heap in sight, and a win never scrolls them away.
- A renaming changes nothing but the name.
- Replacing never makes your list longer.
- A replacement that's refused, declined or interrupted leaves the old fire just as it was.

## The rules

1. A poke slides one piece one square, if it has room. Then the heap drops, the fire takes one step, and the heap drops again. A poke that's refused changes nothing.
2. In a step, a section burns if it touches both an ember and open air, and otherwise stays as it is. Burning takes it one stage along: wood, blazing ember, fading ember, ash. Any empty square above the ground is open air, even one with logs all round it.
3. Ash holds nothing up, so a log splits where it burns through. A piece with nothing under it falls straight down, whole, until it lands. Nothing overlaps, or falls through anything else.
4. Every section is accounted for as wood, ember or ash, and ash never burns again.
5. You win when each of the kettle's feet meets unburnt wood at the same height, everything between them lies lower, and that includes an ember with nothing on top of it.
6. A fire is called lost when it has no embers, or fewer than two sections of wood off the ground. It may be past winning before that, which a hint can often tell you.

The brief leaves some things open, and these are the choices made here.

- "Burns only while it has both air and a glowing neighbor" applies to embers as well as wood. So a lone or smothered ember glows for ever.
- Squares don't touch at their corners.
- Logs never tip, so one section can hold up a whole piece. Logs on top of a poked one don't ride along.
- There's no move that just waits.
- A fire that's lost in both ways is said to have gone out.
- No line of the kettle's checklist is met while a foot is over bare ground.

## What's proved, and what's tested

**Proved,** for every heap.

Playing:

- Rules 1 to 6 hold, and each line of the kettle's checklist is right.
- A log splits only where it has burnt through. A piece never bends or tears, and never hangs in the air.
- A fire is called lost exactly when rule 6 says, and for the right reason. No poke could save it then.
- The heap is always just what the counted pokes make of the fire's first heap, even after Undo. The kettle never moves.
- Looking ahead marks just the sections that will catch or crumble, and where each piece that falls will land.
- A fire that you come back to has all the pokes that were read from storage. It has none if the rules refuse one, or if they win or lose it.
- Working out a poke always comes to an end.

Par and hints:

- A route that the search finds wins, and none is shorter. If it says that there's none, no run of pokes can win, however long.
- The search gives up only at the limit that it's given, and there's no win in the pokes that it has ruled out. That the limit is 100,000 heaps is only tested.
- A hint offers the next poke of the fire's own solution if you've kept to that, and otherwise the first of a shortest win.
- A hint never says to undo while playing on can earn two stars. After the undos that it asks for, the next hint offers a poke, and after fewer it doesn't.
- A hint says "can't be won" only if that's true. It says "too tangled" only on your own fires, and only if its search gave up before it could rule out two stars.

Scores:

- A new player has none. Only a win records one, and then the better score is kept.
- Recording or forgetting one fire's score leaves every other as it was.
- Stars follow from the score, as "How to play" says. A saved score that beats par earns none, and dropping it costs no other fire its score.

Your own fires:

- A log can be laid just when its squares are empty, and is joined to no other. Laying or removing one drops the heap, and burns nothing.
- Making a section wood, blazing or fading changes nothing else. A draft has no ash, and its feet are two to four columns apart.
- A newly lit fire has the draft's name, logs, embers and feet, and can be won at its par and in no fewer.
- The reason given for not lighting a fire is true. No ember, too little wood and a kettle that can already rest come before the other reasons.
- Cutting an edit of the name short takes only from the end of what was entered. Telling that apart from the old name, and how much there's room for, are only tested.
- Two fires count as the same only if their logs, embers and feet are. That the same fire is always recognized is only tested.
- A fire's new version is the lit draft, with the new name or else the old one, and has the old version's place in the list. Unless storage fails, the only things that stop it are that the old fire has gone, or that the draft is the same as another of yours.
- Deleting a fire, or replacing it with a different one, goes ahead only after a yes. It's only tested that no fire is lost in another way, such as by renaming it.
- Replacing a fire with a different one stores something before it removes the old version, and succeeds only if that has gone. That the list gets no longer, and that a failure leaves the old fire as it was, are only tested.
- A renaming or a failed replacement never runs the code that's meant to clear a fire's score and pokes. That nothing else clears them, and that the right fire's go, are only tested.

**Checked on every call,** and proved to be:

- A link opens a fire only if it's just the link that would be written for that fire and name. That every link that's written can be opened is only tested.
- A saved fire is read only if its saved solution wins.

Every name that the page shows is a `Name`, a type that can't hold more than 500 code points. That this is few enough to keep the page moving is only tested.

**Where the proofs stop.**

- They don't say that the page hands the rules the right values, or shows what comes back.
- They don't cover saving scores and pokes, reading them back, or keeping each fire's apart. The compiler checks that only the nine functions named in app.stet, and their helpers, write to storage, but not what they write.
- They don't rule out a panic, or say that a search ever ends.
- They don't say that the night's fires are read correctly from their sketches in night.stet, or have the right par.
- They share two one-line helpers with the code, `Piece.has` and `Section.fills`.

**Only tested:**

- A second version of the rules, on a plain grid, agrees on random heaps about reading a sketch, which pokes there are, and each square's fuel and piece in every phase of a poke. It also agrees about random building, and about the par of some fires that are lit.
- Each of the night's fires can be won at par, and in no fewer. The proved search finds that, and so does a separate one on the grid.
- A hint comes at every step of aimless play on each fire. After any first poke, the grid confirms that 1,000 heaps are enough to find any win within four pokes.
- Undo goes back just one poke or one Start over, each win is saved, each half-played fire is kept, and a new visit opens the right one. Random play on the page is compared with a plain stack of heaps for each fire, after every step.
- Several tabs at once, full storage, and saved pokes, scores and fires that are damaged in many ways.
- Names, and links that are cut short or changed at each character. Building by mouse, touch and keys, the draft's Undo, ending a wait, and deleting. test/links.py pastes a link into the built page, with a clipboard that refuses.
- Random typing and pasting in the name's field is compared with a plain list of characters. test/long_names.py sends, pastes and saves nine kinds of 400 KB name, and gives the built page two seconds of processor time for each step. The slowest is a link, which takes half a second by the clock on an idle machine.
- On a screen 320 by 454, the canvas is in sight after each way of coming to a fire, and after a win on either kind. The phones are emulated.
- A renaming leaves all that shows or is stored as it was, apart from the name, whether the fire is fresh, half played, started over, won or lost.
- Replacing and renaming on the page, by mouse, touch and keys: from two tabs at once, with each way of ending the wait, and with a blank name. test/replacing.py does it in storage that's really full, or that won't remove the old fire, and test/gone.py takes the fire away in a second real tab. The small pictures' shapes are measured on a screen 360 wide, and their colors have only been looked at.
- After every event of a page test, the heap is of the fire that's shown, and so is any that Undo would bring back. "Choose a log first" shows only while none is chosen, and "no room" only for a log that's blocked on one side or both. Replace never waits or asks about a fire that has gone. The released page doesn't check these.
- A drag, an arrow and the keys each show a poke's forecast and then make that poke, even if a hint comes in between. A drag during a turn pokes the log that's drawn under it.
- A turn plays back from the old heap to the new, with no jump between its phases.
- All else that the page does and shows: the mouse, touch and keys, the messages and the panel's figures. The tests read sample pixels of the logs, ash, kettle and marks back from the canvas.

The scenery has only been looked at. A meter on the built page's audio shows that the sound stops when it's turned off, in that tab or another, but nobody has listened to it.

## Known limits

- Stet's pages are experimental, and this one has only been tried in Chromium, with phones emulated.
- If the browser can't load the worker that searches, the page stands still until a hint or a par has been worked out.
- Replacing stores the new version before it removes the old, so storage needs room for both. A browser can't make those one write, and if it's killed between them you have both fires.
- A saved fire's par isn't worked out again, and rests on a checksum. That shows damage, but wouldn't stop someone who rewrote both in their own browser's storage.
- If storage refuses even removals, a deleted fire is back after a reload, and the page says only that changes couldn't be saved.
- A win that storage refused is dropped when another tab saves one.
- The letter keys need a Latin layout.
- If an input method enters too much in the middle of a name, as one piece that ends in a line break or has about a thousand letters or more, the end of the name can be lost. With the caret before "time" in "Tea time", 40 of "x" and a line break leave "Tea ", 23 of "x" and "ime". An ordinary paste keeps "time".

## The code

It's all in site/src, with each file's tests beside it.

| Part | Files |
|-|-|
| The rules | section, burning, piece, gravity, heap, kettle, attempt, scores |
| The puzzles | sketch, fire, night, search, shape, hint, forecast |
| Why the search misses nothing | alike, proofs/search |
| Your own fires | design, name, plan, lighting, replacement, and link, saved_fire and seal for their texts |
| Input and state | hand, commands, game, shelf for the half-played fires, workshop for the draft, collection for your fires, and sharing |
| The picture | canvas runs the loop and the pointer, director and playback say what each frame shows, and scene/ draws it |
| The rest of the page | app, panel, builder, message, chooser, thumbnail, help, sheet, stars, soundtrack, synth |

To add a fire, sketch it in night.stet with a winning route, naming each log by its leftmost square. The tests fail if the route doesn't win, or if there's a shorter one.

The page uses Stet's look, icons, dialog, tooltips and shortcuts, and undo for the draft. It leaves out toasts, since a hint, a verdict or a link's refusal has to stay beside the fire until the next poke. Play doesn't use undo, since a fire's pokes are already its history.
