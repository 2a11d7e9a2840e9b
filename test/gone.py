#!/usr/bin/env python3
"""Takes a fire away in a second real tab, while the first is asking whether to replace it."""
import json

from real_tab import SPLIT, SUPPER, Tab, open_tab, sealed

SAVED = {
    "fire/" + SUPPER: sealed(f"1/{SUPPER}/b3> e3>/Supper"),
    "pokes/" + SUPPER: "c2<",
    "last fire": SUPPER,
    "draft": json.dumps(SPLIT),
}
YES = "dialog.confirm button:last-of-type"
ASK = ["[aria-label='Build a fire']", "button.replace"]
DELETE = ["[aria-label='Choose a fire']", "[aria-label='Delete Supper']", YES]


def click_through(tab, selectors):
    tab.call("Page.bringToFront")
    for selector in selectors:
        tab.click(selector)


for steps, left in [(DELETE, []), (ASK + [YES], ["fire/" + SPLIT])]:
    with open_tab() as tab:
        tab.visit(f"Object.assign(localStorage, {json.dumps(SAVED)})")
        other_tab = Tab(tab.browser, tab.url)
        other_tab.visit()
        click_through(tab, ASK)
        tab.wait_until("document.querySelector('dialog.confirm') !== null")

        click_through(other_tab, steps)
        tab.call("Page.bringToFront")
        tab.wait_until("document.querySelector('button.replace') === null")
        tab.run(f"document.querySelector({YES!r})?.click()")
        tab.wait_until("document.querySelector('dialog.confirm') === null")
        assert "before you could answer" not in tab.text("body")
        assert tab.text(".verdict") == "Nothing was replaced. That fire is no longer among yours."
        assert tab.run("Object.keys(localStorage).filter(key => key.startsWith('fire/'))") == left
        assert tab.run("localStorage.draft") == json.dumps(SPLIT)
