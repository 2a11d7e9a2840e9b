# Reviews

## 2027-01-08, at cd6c207

One bug was found, and it takes a link that was made on purpose. All of this was seen on the built page in Chromium.

### Bug: a stranger's link can freeze the page for minutes, on every later visit to the list too

**Input.** Open a link to a fire that can be won, whose name is "e" and then 200,000 combining accents. The link is 533 KB. With `link_to` from test/real_tab.py:

    link_to("e" + "\u0301" * 200_000, "....bwW.." "..wwwwW.." ".wW.wWwW." "........." "........." "35")

**Right answer.** The link is refused, or opens, within seconds, and the list still opens at once. README.md limits a name to 30 characters, and gives 2 seconds for a list of 1,000 fires. Anyone can send a link, and its fire is saved without a question.

**What happened.** The name counted as one character, and the fire was saved. The page froze for about 100 seconds. After a reload, "Choose a fire" froze it for 100 seconds more. The list is the only place to pick a fire or delete this one, and the question "Delete …?" took another 107. The freeze was 1 second with 20,000 accents, 7 with 50,000 and 25 with 100,000. Once such a fire has been poked, a reload freezes for as long too.

### For the owner to decide

- **Renaming a lost fire drops its pokes.** Play the ticket's Supper by `c2< e1> b3< e3< b1>`, which loses it, and says to undo a poke or two. Copy it to the draft, name it "Tea", and press Replace. Nothing is asked, and Tea has 0 pokes. The ticket says that a renaming keeps the pokes, but README.md also says that a lost fire starts afresh when it's next opened.
- **A browser that's killed in the middle of a replacement leaves the list one longer,** as README.md warns. With the removal held up and the page's process killed, there were two fires called "Supper", and the old one still had its stars and poke. The ticket says that the list never gets longer.
- **A deletion that storage refuses isn't explained.** With `setItem` and `removeItem` both throwing, delete Supper. It stays in the list with no stars or pokes, until a reload brings them back, and the page says only that changes and pokes couldn't be saved. Storage that was really full didn't do this.
- **Typing into a name that already has 30 characters silently drops its last ones.** "XY" typed before "abcdefghijklmnopqrstuvwxyz1234" leaves a name that ends in "z12".

### Also tried, with nothing wrong

- Par or the refusal for 76 random hearths, against a separate solver: 46 lit, 22 couldn't be won and 8 were too tangled.
- 280 random steps in two tabs, of links, lighting, replacing, renaming, declining, winning and deleting, against a model of the list, the scores and the pokes.
- Replacing a fire and then getting the old version back by the draft's Undo. Pressing Replace twice at seven screen sizes, holding Enter on it, and keys behind its question. Going Back to a page whose fire another tab had replaced.
- Storage that's really full, or turned off. Names with a slash, a line break, no width, a change of direction or 31 emoji. Links with a query or a stray full stop.
- A hint that counts back ten pokes on a fire with par 11 (8 seconds), and eight hints given up in a row, which left no worker running. With no worker, a tangled link held the page still for 2 seconds.
- The ticket's four pictures on a screen 360 wide, which can be told apart.

### What's called proved

README.md said that a fire is proved to be deleted only after a yes, and that a replacement removes nothing until it has stored something. Those claims say less. In a scratch copy, a renaming was made to delete the fire unasked, and a replacement to erase the pokes before it had stored anything. `stet prove` still passed with all 167 claims. The program has neither fault.

## 2027-01-08, a second review, at 52922c3

The review above was mostly of your own fires, so this one was mostly of play itself, small screens and hints. One small bug was found, which loses nothing. All of this was seen on the built page in Chromium, with phones emulated. No code has changed since the review above, so its bug is still open.

### Bug: on a short phone screen, a win scrolls the fire out of sight, and the next fire opens there too

**Input.** Make a first visit with a viewport of 375 by 553, as a small phone has inside its browser's bars. Drag g3 left by touch, which wins fire 1, and touch nothing else. Then tap "Next fire".

**Right answer.** The player sees the kettle on the rest that they made, which is the aim of the game, and then sees fire 2. That's what happens at 360 by 640.

**What happened.** At the win, the page scrolled down 306 pixels by itself. The kettle and both its supports were above the top of the screen, and only the bottom row of the heap showed. "Next fire" then opened fire 2 with its kettle and top row out of sight, until the player scrolls back. It was much the same at 360 by 560 and 360 by 600. At 320 by 454, no log of either fire showed. It didn't happen at 360 by 620, 390 by 664 or 412 by 780.

### For the owner to decide

- **"Light it" leaves a phone's page scrolled down.** The player has to scroll to reach the button, and the new fire opens there. At 360 by 640 its kettle is out of sight, and at 375 by 553 so is Supper's top row.
- **Typing past the end of a name can join two words.** "The longest night of the year again", typed a key at a time, leaves "The longest night of the yearg".
- **A win that couldn't be saved is dropped when another tab saves one.** Win fire 1 with storage full, which the page reports. Make room, and win fire 2 in a second tab. The first tab then has 3 stars, not 6, without a reload.
- **The letter keys need a Latin layout.** The Z key does nothing when it types "я".

### Also tried, with nothing wrong

- 810 random steps over all 18 fires, by mouse, touch, taps on arrows and keys, with Undo, Start over, hints and reloads. After each, the heap and the count of pokes agreed with a separate model of the rules. Every fire was then won at par, for 54 stars after a reload.
- Hints after every run of up to three pokes on the night's fires were ranked by a separate search, and the three worst fires timed. The longest wait was 7.3 seconds, on fire 14 after `c2< c4> b2>`. A hint took 2.6 seconds after 500 aimless pokes, and at most 4.5 after 30 on six crowded fires of your own.
- Nineteen odd names through lighting, a reload and a link, such as a byte order mark, a zero byte, half a surrogate pair and HTML. Japanese and Chinese input, with Escape in the middle of a word. Fragments and queries with broken escapes.
- Double presses on a half-played fire's tile and on a fire's bin, at three screen sizes. Keys after the focused button is disabled, and a drag that ends off the canvas.
- Replace's question coming while Delete's is open, a link coming during Delete's question, and poking while a link is checked.
- Going Back to a draft that another tab had changed, and lighting and hints after going offline.
