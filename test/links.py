#!/usr/bin/env python3
"""Follows a link with a real worker and address bar, and a clipboard that refuses."""
import json

from real_tab import SPLIT, link_to, open_tab

REFUSE_TO_COPY = """
  navigator.clipboard.writeText = navigator.clipboard.write = () => Promise.reject(new Error());
  document.execCommand = () => false;
"""
NAME = "<b>Tea</b> & 100% #1 🔥"


def wait_for_fire(tab, name):
    tab.wait_until(f"document.querySelector('.heading h2').textContent == {json.dumps(name)}")


with open_tab() as tab:
    address = tab.url + link_to(NAME, SPLIT)
    tab.visit(REFUSE_TO_COPY)
    tab.run("var isSamePage = true")
    for _ in range(2):
        tab.call("Page.navigate", url=address)
        wait_for_fire(tab, NAME)
        assert tab.run("isSamePage") and tab.text(".score .muted") == "3"
        tab.wait_until("location.hash == ''")
        assert tab.run("document.querySelector('.address')") is None
        tab.click(".message button")
        tab.wait_until("document.querySelector('.address') !== null")
        assert tab.text(".address") == address
        tab.click("[aria-label='Choose a fire']")
        tab.click(".fires li:nth-child(6) button")
        wait_for_fire(tab, "The Big Kettle")
