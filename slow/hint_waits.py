#!/usr/bin/env python3
"""Times a hint after every first poke of every fire. Run it after `stet build`."""
import re
import sys
import time

sys.path.insert(0, "test")
from real_tab import WATCH_FRAMES, open_tab


def time_hint(tab):
    tab.run("longestFrame = 0")
    start = time.monotonic()
    tab.press("h")
    tab.wait_until("!document.querySelector('.message').textContent.includes('Staring')")
    return time.monotonic() - start, tab.run("longestFrame")


waits = []
with open_tab() as tab:
    tab.visit(WATCH_FRAMES)
    for fire in range(1, 19):
        tab.click("[aria-label='Choose a fire']")
        tab.click(f".fires li:nth-child({fire}) button")
        scene = tab.run("document.querySelector('canvas').ariaLabel")
        for row, column in re.findall(r"Row (\d), from column (\d)", scene):
            for key, mark in [("ArrowLeft", "<"), ("ArrowRight", ">")]:
                tab.choose_log(column, row)
                tab.press(key)
                if tab.text(".score dd") == "1":
                    poke = f"fire {fire}, {'abcdefghi'[int(column) - 1]}{row}{mark}"
                    waits.append((*time_hint(tab), poke))
                    tab.press("z")

print(f"The longest waits, of {len(waits)} first pokes:")
for seconds, frame, poke in sorted(waits, reverse=True)[:8]:
    print(f"{seconds:5.1f} s  {poke}, with no frame over {frame:.0f} ms")
