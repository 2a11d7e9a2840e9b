#!/usr/bin/env python3
"""Listens to what the page sends to the speakers, which a page test can't."""
from real_tab import open_tab

# Everything goes through a meter. Times are on the audio's clock, so a slow machine doesn't matter.
LISTEN = """
  var audio = null, lastHeard = -1;
  window.AudioContext = class extends AudioContext {
    constructor() {
      super();
      audio = this;
      const meter = new AnalyserNode(this), samples = new Float32Array(meter.fftSize);
      meter.connect(this.destination);
      Object.defineProperty(this, 'destination', { value: meter });
      setInterval(() => {
        const now = this.currentTime;
        meter.getFloatTimeDomainData(samples);
        if (samples.some(sample => sample !== 0)) lastHeard = now;
      }, 10);
    }
  };
"""

# What has already been sent stays in the meter for less than this many seconds.
ECHO = 0.15


def wait_for_sound(tab):
    tab.wait_until("audio !== null")
    tab.wait_until(f"lastHeard > {tab.run('audio.currentTime')}")


def expect_silence(tab, since, seconds):
    tab.wait_until(f"audio.currentTime > {since + seconds}")
    overrun = tab.run("lastHeard") - since
    assert overrun < ECHO, f"there was sound {overrun:.1f} s after it was turned off"


def the_whistle_stops_for_good(tab):
    tab.choose_log(7, 3)
    tab.press("ArrowLeft")
    tab.wait_until("document.querySelector('.message.won') !== null")
    wait_for_sound(tab)
    tab.click("[aria-label='Turn sound off']")
    turned_off = tab.run("audio.currentTime")
    expect_silence(tab, turned_off, 1)

    # The fire would crackle again, so nothing new is connected. Only an old sound could be heard.
    tab.run("AudioScheduledSourceNode.prototype.connect = node => node")
    tab.click("[aria-label='Turn sound on']")
    expect_silence(tab, turned_off, 2)


with open_tab() as tab:
    tab.visit(LISTEN)
    the_whistle_stops_for_good(tab)
