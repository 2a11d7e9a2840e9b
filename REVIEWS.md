# Reviews

## 2027-01-08, at cd6c207

One bug was found, and it takes a link that was made on purpose. All of this was seen on the built page in Chromium.

### Bug: a stranger's link can freeze the page for minutes, on every later visit to the list too

**Input.** Open a link to a fire that can be won, whose name is "e" and then 200,000 combining accents. The link is 533 KB. With `link_to` from test/real_tab.py:

    link_to("e" + "\u0301" * 200_000, "....bwW.." "..wwwwW.." ".wW.wWwW." "........." "........." "35")

**Right answer.** The link is refused, or opens, within seconds, and the list still opens at once. README.md limits a name to 30 characters, and gives 2 seconds for a list of 1,000 fires. Anyone can send a link, and its fire is saved without a question.

**What happened.** The name counted as one character, and the fire was saved. The page froze for about 100 seconds. After a reload, "Choose a fire" froze it for 100 seconds more. The list is the only place to pick a fire or delete this one, and the question "Delete …?" took another 107. The freeze was 1 second with 20,000 accents, 7 with 50,000 and 25 with 100,000. Once such a fire has been poked, a reload freezes for as long too.

### For the owner to decide

- **Renaming a lost fire drops its pokes.** Play the ticket's Supper by `c2< e1> b3< e3< b1>`, which loses it, and says to undo a poke or two. Copy it to the draft, name it "Tea", and press Replace. Nothing is asked, and Tea has 0 pokes. The ticket says that a renaming keeps the pokes, but README.md also says that a lost fire starts afresh when it's next opened.
- **A browser that's killed in the middle of a replacement leaves the list one longer,** as README.md warns. With the removal held up and the page's process killed, there were two fires called "Supper", and the old one still had its stars and poke. The ticket says that the list never gets longer.
- **A deletion that storage refuses isn't explained.** With `setItem` and `removeItem` both throwing, delete Supper. It stays in the list with no stars or pokes, until a reload brings them back, and the page says only that changes and pokes couldn't be saved. Storage that was really full didn't do this.
- **Typing into a name that already has 30 characters silently drops its last ones.** "XY" typed before "abcdefghijklmnopqrstuvwxyz1234" leaves a name that ends in "z12".

### Also tried, with nothing wrong

- Par or the refusal for 76 random hearths, against a separate solver: 46 lit, 22 couldn't be won and 8 were too tangled.
- 280 random steps in two tabs, of links, lighting, replacing, renaming, declining, winning and deleting, against a model of the list, the scores and the pokes.
- Replacing a fire and then getting the old version back by the draft's Undo. Pressing Replace twice at seven screen sizes, holding Enter on it, and keys behind its question. Going Back to a page whose fire another tab had replaced.
- Storage that's really full, or turned off. Names with a slash, a line break, no width, a change of direction or 31 emoji. Links with a query or a stray full stop.
- A hint that counts back ten pokes on a fire with par 11 (8 seconds), and eight hints given up in a row, which left no worker running. With no worker, a tangled link held the page still for 2 seconds.
- The ticket's four pictures on a screen 360 wide, which can be told apart.

### What's called proved

README.md said that a fire is proved to be deleted only after a yes, and that a replacement removes nothing until it has stored something. Those claims say less. In a scratch copy, a renaming was made to delete the fire unasked, and a replacement to erase the pokes before it had stored anything. `stet prove` still passed with all 167 claims. The program has neither fault.
