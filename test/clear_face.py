#!/usr/bin/env python3
"""In every frame of a passing, the balloons are clear of her, and the player's points at him.

A page test reads one pixel at a time, and this reads all of each frame.
"""
from support.game import Game

# Each frame is a fifth of a second of the game's time, however fast this machine is.
WATCH = """
const [white, yellow] = [0xffffffff, 0xff4de1ff]

// The seller's color, which is darker in the rain.
const isSkin = color => [[217, 160, 111], [201, 151, 110]].some(skin =>
  skin.every((level, at) => Math.abs((color >> 8 * at & 255) - level) <= 1))

const nextFrame = requestAnimationFrame
let realTime, gameTime = 0, wasSpeaking = false
window.framesSeen = []
window.requestAnimationFrame = draw => nextFrame(now => {
  if (now != realTime) {
    realTime = now
    gameTime += 200

    // The canvas is a frame behind the words on the desk.
    if (wasSpeaking) framesSeen.push(look())
    wasSpeaking = document.querySelector(".passing .said") != null
  }
  draw(gameTime)
})

// Heights are in the stage's units.
function look() {
  const canvas = document.querySelector(".stage canvas"), scale = canvas.height / 520
  const { width, data } = canvas.getContext("2d").getImageData(0, 0, canvas.width, canvas.height)
  const pixels = new Uint32Array(data.buffer)
  const band = (top, bottom) =>
    pixels.subarray(Math.floor(top * scale) * width, Math.ceil(bottom * scale) * width)

  // The pointer, her hat and her face go by between the top of the bar and her chin.
  const lane = band(157, 296)
  const isClear = !lane.includes(white) && !lane.includes(yellow)

  // On a small stage, one row of his face has so few pixels that a raindrop moves their middle.
  const face = [...band(400, 430)].flatMap((color, at) => isSkin(color) ? at % width : [])
  const seller = face.reduce((sum, x) => sum + x, 0) / face.length

  // A tail has to come close to his face, somewhere between his hair and his chin.
  const pointsAtSeller = band(350, 439).some((color, at) =>
    color == white && Math.abs(at % width - seller) < 50 * scale)
  return { isClear, pointsAtSeller, hasCry: pixels.includes(yellow) }
}
"""

# Day 16 has the most to say, and the others have each vendor's cry. None has her white flowers.
PASSINGS = [(16, 1280, 800), (16, 320, 568), (3, 390, 800), (6, 1024, 768), (9, 568, 320)]

# Day 16 has more still if this was cut off the day before, which gives it a fifth choice.
CUT_OFF, SILENCE = ("those", "flowers look worse than any patient"), ("", "")
GAMES = [(SILENCE, *passing) for passing in PASSINGS] + [(CUT_OFF, 16, 320, 568)]

with Game(preload=WATCH) as game:
    for yesterday, day, *screen in GAMES:
        game.resize(*screen)
        game.open_on_day(day, *yesterday)
        clauses = game.clauses()
        assert len(clauses) == (5 if yesterday == CUT_OFF else 4), clauses
        game.start_saying(clauses)
        game.wait_for_parting()

        frames, where = game.run("framesSeen"), f"on day {day} at {screen}"
        assert len(frames) > 30, f"{where}, only {len(frames)} frames were seen"
        assert any(frame["hasCry"] for frame in frames) == (day != 16), where
        for rule in ["isClear", "pointsAtSeller"]:
            broken = [at for at, frame in enumerate(frames) if not frame[rule]]
            assert not broken, f"{where}, {rule} fails in frames {broken} of {len(frames)}"
