#!/usr/bin/env python3
"""The pictures come back after the browser has lost its graphics, which wipes every canvas."""
import time

from support.chromium import skip
from support.game import Game

# These put the canvases on a GPU that's drawn in software, and hold the stage still.
FLAGS = [
    "--enable-gpu", "--use-angle=swiftshader", "--enable-unsafe-swiftshader",
    "--ignore-gpu-blocklist", "--enable-gpu-rasterization", "--force-prefers-reduced-motion",
]

# Each canvas's average color, which doesn't depend on just how its edges were smoothed.
COLORS = """[...document.querySelectorAll("canvas")].map(canvas => {
  const pen = new OffscreenCanvas(40, 40).getContext("2d", { willReadFrequently: true })
  pen.drawImage(canvas, 0, 0, 40, 40)
  const sums = [0, 0, 0, 0]
  pen.getImageData(0, 0, 40, 40).data.forEach((level, at) => sums[at % 4] += level)
  return sums.map(sum => sum / 1600)
})"""


def differing(before, after):
    pairs = enumerate(zip(before, after, strict=True))
    return [at for at, colors in pairs if any(abs(a - b) > 1 for a, b in zip(*colors))]


with Game(FLAGS) as game:
    # A finished game has every kind of canvas: the stage, the days' panels and the last one.
    game.open_after(["you"] * 30, ["look"] * 30)
    time.sleep(2)
    before = game.run(COLORS)
    assert len(before) == 32 and all(opacity > 200 for *_, opacity in before), before

    game.run("addEventListener('contextlost', () => window.wasLost = true, true)")
    game.call("Browser.crashGpuProcess")
    if not game.becomes_true("window.wasLost", seconds=30):
        skip("This Chromium doesn't keep its canvases on a GPU.")

    deadline = time.monotonic() + 30
    while (wiped := differing(before, game.run(COLORS))) and time.monotonic() < deadline:
        time.sleep(1)
    assert not wiped, f"these canvases weren't painted again: {wiped}"
