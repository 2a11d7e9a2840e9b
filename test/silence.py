#!/usr/bin/env python3
"""Listens to what the page sends to the speakers, which a page test can't."""
import time

from real_tab import Tab, open_tab

# Everything goes through a meter. Times are on the audio's clock, so a slow machine doesn't matter.
LISTEN = """
  var audio = null, lastHeard = -1;
  window.AudioContext = class extends AudioContext {
    constructor() {
      super();
      audio = this;
      const meter = new AnalyserNode(this), samples = new Float32Array(meter.fftSize);
      meter.connect(this.destination);
      Object.defineProperty(this, 'destination', { value: meter });
      setInterval(() => {
        const now = this.currentTime;
        meter.getFloatTimeDomainData(samples);
        if (samples.some(sample => sample !== 0)) lastHeard = now;
      }, 10);
    }
  };
"""

# What has already been sent stays in the meter for less than this many seconds.
ECHO = 0.15


def wait_for_sound(tab):
    tab.wait_until("audio !== null")
    tab.wait_until(f"lastHeard > {tab.run('audio.currentTime')}")


def expect_silence(tab, since, seconds):
    tab.wait_until(f"audio.currentTime > {since + seconds}")
    overrun = tab.run("lastHeard") - since
    assert overrun < ECHO, f"there was sound {overrun:.1f} s after it was turned off"


def the_whistle_stops_for_good(tab):
    tab.choose_log(7, 3)
    tab.press("ArrowLeft")
    tab.wait_until("document.querySelector('.message.won') !== null")
    wait_for_sound(tab)
    tab.click("[aria-label='Turn sound off']")
    turned_off = tab.run("audio.currentTime")
    expect_silence(tab, turned_off, 1)

    # The fire would crackle again, so nothing new is connected. Only an old sound could be heard.
    tab.run("AudioScheduledSourceNode.prototype.connect = node => node")
    tab.click("[aria-label='Turn sound on']")
    expect_silence(tab, turned_off, 2)
    tab.run("delete AudioScheduledSourceNode.prototype.connect")


def any_sound_stops(tab, switch):
    """`switch` is the tab whose button is pressed. The turn has every sound that there is."""
    tab.click("[aria-label='Choose a fire']")
    tab.click(".fires li:nth-child(2) button")
    for step in range(8):
        tab.choose_log(2, 2)
        tab.press("ArrowRight")
        time.sleep(step * 0.25)
        switch.click("[aria-label='Turn sound off']")
        tab.wait_until("""document.querySelector("[aria-label='Turn sound on']") !== null""")
        expect_silence(tab, tab.run("audio.currentTime"), 0.4)
        switch.click("[aria-label='Turn sound on']")
        wait_for_sound(tab)
        tab.press("z")


with open_tab() as other_tab:
    tab = Tab(other_tab.browser, other_tab.url)
    other_tab.visit()
    tab.visit(LISTEN)
    the_whistle_stops_for_good(tab)
    any_sound_stops(tab, switch=tab)
    any_sound_stops(tab, switch=other_tab)
