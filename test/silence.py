#!/usr/bin/env python3
"""With the sound off the page makes no sound, and with it on the horn, voice and tune are played."""
import tempfile

from support.chromium import Browser, serve_site

# A click from a script doesn't count as the gesture that lets a page make sound.
FLAGS = ["--autoplay-policy=no-user-gesture-required", "--mute-audio"]

# This logs each note that's started, and puts a meter on whatever reaches the speakers.
LISTEN = """
window.notes = []
const { start } = AudioScheduledSourceNode.prototype
AudioScheduledSourceNode.prototype.start = function (...when) {
  notes.push([this.type, this.frequency?.value])
  start.apply(this, when)
}

const meters = new Map()
const { connect } = AudioNode.prototype
AudioNode.prototype.connect = function (to, ...rest) {
  if (to instanceof AudioDestinationNode) {
    if (!meters.has(to)) meters.set(to, new AnalyserNode(to.context))
    connect.call(this, meters.get(to))
  }
  return connect.call(this, to, ...rest)
}

window.loudest = 0
setInterval(() => meters.forEach(meter => {
  const samples = new Float32Array(meter.fftSize)
  meter.getFloatTimeDomainData(samples)
  loudest = Math.max(loudest, ...samples.map(Math.abs))
}), 10)

// Waits by the sound's own clock, which falls behind on a busy machine.
window.listenFor = async seconds => {
  const [{ context }] = meters.keys(), end = context.currentTime + seconds
  while (context.currentTime < end) await new Promise(done => setTimeout(done, 10))
}
"""

SWITCH = "[aria-label=Sound]"
HORN = [["sawtooth", 311], ["sawtooth", 392]]


def fold_awnings(browser):
    for place in range(1, 5):
        browser.click(f".arranging .choice:nth-of-type({place})")
    browser.click(".arranging .main-button[aria-disabled=false]")


def finish_day(browser):
    """Returns the notes that were started and the loudest sound, since the last time."""
    browser.click(".parted .main-button")
    browser.wait_for("document.querySelector('.arranging') != null")
    heard = browser.run("[notes, loudest]")
    browser.run("notes = []; loudest = 0")
    return heard


def expect_cut_short(browser, wave, pitch):
    """Turns the sound off as soon as a note of this kind is begun, and then on again."""
    begun = f"notes.some(([wave, pitch]) => wave == '{wave}' && pitch >= {pitch})"
    browser.wait_for(begun)
    assert browser.run(begun), f"no {wave} note was played"
    browser.click(f"{SWITCH}[aria-pressed=true]")
    browser.wait_for(f"document.querySelector('{SWITCH}').ariaPressed == 'false'")

    # The meter holds the last twentieth of a second.
    loudest = browser.run(
        "listenFor(0.1).then(() => loudest = 0).then(() => listenFor(0.5)).then(() => loudest)")
    assert loudest == 0, f"a {wave} note went on at {loudest} after the sound was turned off"
    browser.run("notes = []")
    browser.click(f"{SWITCH}[aria-pressed=false]")


address = serve_site()
with tempfile.TemporaryDirectory(ignore_cleanup_errors=True) as profile:
    with Browser(address, profile, FLAGS) as browser:
        browser.preload(LISTEN)

        # Day 3 has a vendor's cry, and so every kind of sound.
        browser.open_after(["", ""])
        browser.click(f"{SWITCH}[aria-pressed=true]")
        fold_awnings(browser)
        notes, loudest = finish_day(browser)
        assert browser.run("document.querySelectorAll('.panels canvas').length") == 3
        assert notes == [] and loudest == 0, f"with the sound off, it played {notes}"

        browser.click(f"{SWITCH}[aria-pressed=false]")
        fold_awnings(browser)
        notes, loudest = finish_day(browser)
        voice = [pitch for wave, pitch in notes if wave == "triangle" and pitch > 200]
        tune = [pitch for wave, pitch in notes if wave == "sine"]
        assert notes[:2] == HORN and len(voice) >= 5 and len(tune) >= 2, notes
        assert loudest > 0.05, loudest

        fold_awnings(browser)
        expect_cut_short(browser, *HORN[0])
        finish_day(browser)

        # Day 6 has the other sounds, seconds apart: the wheels, the voice, a cry and the tune.
        fold_awnings(browser)
        for wave, pitch in [("triangle", 0), ("triangle", 200), ("sawtooth", 400), ("sine", 0)]:
            expect_cut_short(browser, wave, pitch)
