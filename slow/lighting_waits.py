#!/usr/bin/env python3
"""Times "Light it" on crowded hearths, and measures its memory. Run it after `stet build`."""
import json
import random
import sys
import time

sys.path.insert(0, "test")
from real_tab import WATCH_FRAMES, open_tab


def code_of(heights, embers, feet):
    """Every section is a log by itself, which gives a search the most pokes to try."""
    return "".join(
        "." if row >= heights[column] else "B" if (column, row) in embers else "W"
        for row in range(5) for column in range(9)) + feet


def hearths():
    yield "wWwW....B" + "wWwW....." * 4 + "68"
    for height in range(2, 6):
        yield code_of([height, 0] * 4 + [1], {(8, 0)}, "68")
    for gap in range(8):
        heights = [5] * 8 + [1]
        heights[gap] = 0
        yield code_of(heights, {(8, 0)}, "04")
    rng = random.Random(1)
    for _ in range(60):
        least = rng.randrange(5)
        heights = [rng.randint(least, 5) for _ in range(9)]
        squares = [(column, row) for column in range(9) for row in range(heights[column])]
        left = rng.randrange(5)
        yield code_of(heights, set(rng.sample(squares, rng.choice([1, 1, 2]))), f"{left}{left + 4}")


def megabytes(process):
    with open(f"/proc/{process}/status") as status:
        return next(int(line.split()[1]) for line in status if line.startswith("VmHWM")) / 1024


def peak_memory(tab):
    """The most that the page's process, with its workers, has held."""
    session, tab.session = tab.session, {}
    processes = tab.call("SystemInfo.getProcessInfo")["processInfo"]
    tab.session = session
    return max(megabytes(process["id"]) for process in processes if process["type"] == "renderer")


def light(code):
    with open_tab() as tab:
        tab.visit(WATCH_FRAMES + f"localStorage.draft = {json.dumps(json.dumps(code))}")
        tab.click("[aria-label='Build a fire']")
        time.sleep(0.5)
        before = peak_memory(tab)
        tab.run("longestFrame = 0")
        start = time.monotonic()
        tab.click(".builder .primary")
        tab.wait_until("!document.querySelector('.verdict')?.textContent.includes('Working')")
        seconds = time.monotonic() - start
        verdict = tab.run("document.querySelector('.verdict')?.textContent ?? 'Lit.'")
        return seconds, peak_memory(tab) - before, tab.run("longestFrame"), code, verdict


results = sorted(map(light, hearths()), reverse=True)
print(f"The longest waits, of {len(results)} hearths:")
for seconds, memory, frame, code, verdict in results[:8]:
    print(f"{seconds:5.1f} s  {memory:4.0f} MB  {code}  {verdict}")
print(f"None added over {max(result[1] for result in results):.0f} MB,",
      f"or had a frame over {max(result[2] for result in results):.0f} ms.")
