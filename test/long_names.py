#!/usr/bin/env python3
"""Sends, saves and pastes endless names of every kind, and times the page in a real browser."""
import contextlib
import json
import time

from real_tab import SUPPER, link_to, open_tab, sealed


def endless(part):
    """As many bytes as 200,000 accents have."""
    return part * (400_000 // len(part.encode()))


# Each endless name, and how much of it there's room for after "Tea".
NAMES = {
    "accents": ("e" + endless("\u0301"), ""),
    "joined emoji": (endless("\U0001f468\u200d"), ""),
    "Hangul": (endless("\u1100"), ""),
    "a conjunct": (endless("\u0915\u094d"), ""),
    "letters": (endless("x"), "x" * 27),
    "flags": (endless("\U0001f1f3\U0001f1f4"), "\U0001f1f3\U0001f1f4" * 27),
    "spaces": (endless(" "), " " * 497),
    "heavy characters": (endless("e" + "\u0301" * 199), ("e" + "\u0301" * 199) * 2),
    "tags": ("\U0001f3f4" + endless("\U000e0067"), ""),
}


def time_worked(tab):
    tab.run("document.body.offsetHeight")  # This waits for the layout.
    metrics = tab.call("Performance.getMetrics")["metrics"]
    return next(metric["value"] for metric in metrics if metric["name"] == "ThreadTime")


@contextlib.contextmanager
def promptly(tab, what, reloads=False):
    """Limits the page's own time on the processor, since other scripts' browsers run beside it."""
    worked = 0 if reloads else time_worked(tab)  # A new page counts from 0.
    start = time.monotonic()
    yield
    seconds = time_worked(tab) - worked
    print(f"{seconds:.2f} s of work, in {time.monotonic() - start:.2f} s: {what}")
    assert 0 <= seconds < 2, what


def fires(tab):
    return tab.run("Object.keys(localStorage).filter(key => key.startsWith('fire/'))")


def name_field(tab):
    tab.wait_until("document.querySelector('input') !== null")
    return tab.run("document.querySelector('input').value")


def send(tab, kind, name):
    with promptly(tab, f"a link with {kind}"):
        tab.call("Page.navigate", url=tab.url + link_to(name, SUPPER))

        # That's a refusal, or else the button that copies a new fire's link.
        tab.wait_until("!!document.querySelector('[role=alert]:not(.notice), .message button')")
    assert "can't be read" in tab.text(".message [role=alert]") and fires(tab) == []


def paste(tab, kind, name, kept):
    tab.click("[aria-label='Build a fire']")
    assert name_field(tab) == ""
    tab.run("document.querySelector('input').focus()")
    tab.call("Input.insertText", text="Tea")
    with promptly(tab, f"pasting {kind}"):
        tab.call("Input.insertText", text=name)
    assert name_field(tab) == "Tea" + kept
    tab.reload()
    tab.click("[aria-label='Build a fire']")
    assert name_field(tab) == "Tea" + kept


def compose(tab):
    """An input method's word may be too long on its way, and costs the rest of the name nothing."""
    tab.click("[aria-label='Build a fire']")
    assert name_field(tab) == ""
    tab.run("document.querySelector('input').focus()")
    tab.call("Input.insertText", text="x" * 28)
    tab.run("document.querySelector('input').setSelectionRange(3, 3)")
    for word in ["に", "にほ", "にほん", "にほんご", "日本語"]:
        tab.call("Input.imeSetComposition", text=word, selectionStart=len(word), selectionEnd=len(word))
        assert name_field(tab) == "xxx" + word + "x" * 25
    tab.call("Input.insertText", text="日本語")
    tab.wait_until(f"document.querySelector('input').value == 'xxx日本{'x' * 25}'")


def find_saved(tab, kind, name):
    saved = {
        "fire/" + SUPPER: sealed(f"1/{SUPPER}/b3> e3>/{name}"),
        "scores": json.dumps({"best": {SUPPER: 2}}),
        "pokes/" + SUPPER: "c2<",
        "last fire": SUPPER,
        "draft name": json.dumps(name, ensure_ascii=False),
    }
    tab.run(f"Object.assign(localStorage, {json.dumps(saved)}); null")
    with promptly(tab, f"loading with {kind}", reloads=True):
        tab.reload()
    assert tab.text(".heading h2") == "My fire"
    with promptly(tab, f"the draft with {kind}"):
        tab.click("[aria-label='Build a fire']")
        assert name_field(tab) == ""
    with promptly(tab, f"the list with {kind}"):
        tab.click("[aria-label='Choose a fire']")
        tab.wait_until("document.querySelector('.mine') !== null")
    assert tab.text(".mine .name") == "My fire" and tab.text(".mine .pokes") == "1 poke"
    assert tab.run("document.querySelector('.mine .stars').ariaLabel") == "3 of 3 stars"
    with promptly(tab, f"deleting {kind}"):
        tab.click("[aria-label='Delete My fire']")
        tab.click("dialog.confirm button:last-of-type")
        tab.wait_until("document.querySelector('.mine') === null")
    assert fires(tab) == []


with open_tab() as tab:
    tab.visit()
    tab.call("Performance.enable")
    for kind, (name, kept) in NAMES.items():
        send(tab, kind, name)
        paste(tab, kind, name, kept)
        find_saved(tab, kind, name)
        tab.run("localStorage.clear()")
        tab.reload()
    compose(tab)
