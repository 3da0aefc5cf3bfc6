#!/usr/bin/env python3
"""With the sound off the page makes no sound, and with it on the horn, voice and tune are played."""
from support.game import Game

# A click from a script doesn't count as the gesture that lets a page make sound.
FLAGS = ["--autoplay-policy=no-user-gesture-required", "--mute-audio"]

# This logs each note that's started, and puts a meter on whatever reaches the speakers.
LISTEN = """
window.notes = []
const { start } = AudioScheduledSourceNode.prototype
AudioScheduledSourceNode.prototype.start = function (...when) {
  notes.push([this.type, this.frequency?.value])
  start.apply(this, when)
}

const meters = new Map()
const { connect } = AudioNode.prototype
AudioNode.prototype.connect = function (to, ...rest) {
  if (to instanceof AudioDestinationNode) {
    if (!meters.has(to)) meters.set(to, new AnalyserNode(to.context))
    connect.call(this, meters.get(to))
  }
  return connect.call(this, to, ...rest)
}

window.loudest = 0
setInterval(() => meters.forEach(meter => {
  const samples = new Float32Array(meter.fftSize)
  meter.getFloatTimeDomainData(samples)
  loudest = Math.max(loudest, ...samples.map(Math.abs))
}), 10)

// Waits by the sound's own clock, which falls behind on a busy machine.
window.listenFor = async seconds => {
  const [{ context }] = meters.keys(), end = context.currentTime + seconds
  while (context.currentTime < end) await new Promise(done => setTimeout(done, 10))
}
"""

SWITCH = "[aria-label=Sound]"
HORN = [["sawtooth", 311], ["sawtooth", 392]]


def finish_day(game):
    """Returns the notes that were started and the loudest sound, since the last time."""
    game.next_morning()
    heard = game.run("[notes, loudest]")
    game.run("notes = []; loudest = 0")
    return heard


def expect_cut_short(game, wave, pitch):
    """Turns the sound off as soon as a note of this kind is begun, and then on again."""
    game.wait_for(f"notes.some(([wave, pitch]) => wave == '{wave}' && pitch >= {pitch})")
    game.click(f"{SWITCH}[aria-pressed=true]")
    game.wait_for_element(f"{SWITCH}[aria-pressed=false]")

    # The meter holds the last twentieth of a second.
    loudest = game.run(
        "listenFor(0.1).then(() => loudest = 0).then(() => listenFor(0.5)).then(() => loudest)")
    assert loudest == 0, f"a {wave} note went on at {loudest} after the sound was turned off"
    game.run("notes = []")
    game.click(f"{SWITCH}[aria-pressed=false]")


with Game(FLAGS, preload=LISTEN) as game:

    # Day 3 has a vendor's cry, and so every kind of sound.
    game.open_on_day(3)
    game.click(f"{SWITCH}[aria-pressed=true]")
    game.start_saying(game.clauses())
    notes, loudest = finish_day(game)
    assert game.run("document.querySelectorAll('.panels canvas').length") == 3
    assert notes == [] and loudest == 0, f"with the sound off, it played {notes}"

    game.click(f"{SWITCH}[aria-pressed=false]")
    game.start_saying(game.clauses())
    notes, loudest = finish_day(game)
    voice = [pitch for wave, pitch in notes if wave == "triangle" and pitch > 200]
    tune = [pitch for wave, pitch in notes if wave == "sine"]
    assert notes[:2] == HORN and len(voice) >= 5 and len(tune) >= 2, notes
    assert loudest > 0.05, loudest

    game.start_saying(game.clauses())
    expect_cut_short(game, *HORN[0])
    finish_day(game)

    # Day 6 has the other sounds, seconds apart: the wheels, the voice, a cry and the tune.
    game.start_saying(game.clauses())
    for wave, pitch in [("triangle", 0), ("triangle", 200), ("sawtooth", 400), ("sine", 0)]:
        expect_cut_short(game, wave, pitch)
