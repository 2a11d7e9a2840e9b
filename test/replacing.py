#!/usr/bin/env python3
"""Replaces a fire with a real worker, in storage that's really full, or won't let the old one go."""
import json

from real_tab import SPLIT, SUPPER, link_to, open_tab

BEFORE = {
    "draft": json.dumps(SPLIT),
    "scores": json.dumps({"best": {SUPPER: 2}}),
    "pokes/" + SUPPER: "c2<",
}
FILL = """
  for (let size = 1 << 23; size >= 1; size >>= 1) {
    try { localStorage.filler = (localStorage.filler ?? "") + "x".repeat(size) } catch {}
  }
"""
REFUSE_TO_REMOVE = f"""
  var remove = Storage.prototype.removeItem;
  Storage.prototype.removeItem = function (key) {{
    if (key.endsWith("{SUPPER}")) throw new Error();
    remove.call(this, key);
  }};
"""


def stored(tab):
    return tab.run("({...localStorage, filler: undefined})")


def replace(tab):
    tab.click("button.replace")
    tab.click("dialog.confirm button:last-of-type")


with open_tab() as tab:
    tab.visit(f"Object.assign(localStorage, {json.dumps(BEFORE)})")
    tab.call("Page.navigate", url=tab.url + link_to("Supper", SUPPER))
    tab.wait_until("document.querySelector('.heading h2').textContent == 'Supper'")
    tab.click("[aria-label='Build a fire']")
    before = stored(tab)
    for trouble, mend in [
        (FILL, "delete localStorage.filler"),
        (REFUSE_TO_REMOVE, "Storage.prototype.removeItem = remove"),
    ]:
        tab.run(trouble)
        replace(tab)
        tab.wait_until("document.querySelector('.verdict').textContent.includes('be saved')")
        assert stored(tab) == before
        tab.run(mend)

    replace(tab)
    tab.wait_until("document.querySelector('.score .muted')?.textContent == '3'")
    after = stored(tab)
    assert [key for key in after if key.startswith(("fire/", "pokes/"))] == ["fire/" + SPLIT]
    assert json.loads(after["scores"]) == {"best": {}} and after["draft"] == before["draft"]
