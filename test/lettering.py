#!/usr/bin/env python3
"""The strip and the saved picture letter every word that she heard and every word of her card.

This reads what the canvases were told to write, and keeps only the words whose ink can be seen.
"""
import random
import re

from support.game import Game

WATCH = """
const written = new WeakMap()
const pens = CanvasRenderingContext2D.prototype
const { fillText } = pens
const { toBlob } = HTMLCanvasElement.prototype
const pixelsIn = (pen, area) => new Uint32Array(pen.getImageData(...area).data.buffer)

pens.fillText = function (text, x, y) {
  if (this.canvas.closest(".stage")) return fillText.call(this, text, x, y)
  const size = this.measureText(text), transform = this.getTransform()
  const start = transform.transformPoint({ x, y })
  const end = transform.transformPoint({ x: x + size.width, y })
  const height = parseFloat(this.font.match(/[\\d.]+px/)) * transform.d
  const area = [start.x, start.y - height / 2, end.x - start.x + 1, height].map(Math.round)
  const before = pixelsIn(this, area)
  fillText.call(this, text, x, y)
  const after = pixelsIn(this, area)
  const ink = [...after.keys()].filter(at => after[at] != before[at])

  // The next word may touch the edge of this one.
  const shows = () => {
    const now = pixelsIn(this, area)
    return ink.filter(at => now[at] == after[at]).length > 0.9 * ink.length
  }

  if (!written.has(this.canvas)) written.set(this.canvas, [])
  written.get(this.canvas).push({ text, left: start.x, right: end.x, y: start.y, height, shows })
}

window.wordsOn = canvas => written.get(canvas).filter(word => word.shows())

HTMLCanvasElement.prototype.toBlob = function (...request) {
  window.savedWords = wordsOn(this)
  toBlob.apply(this, request)
}
"""

PANELS = """[...document.querySelectorAll(".panels canvas")]
  .map(canvas => [canvas.ariaLabel, canvas.width / 400, wordsOn(canvas)])"""


def read(words, scale, left, top):
    """The card, the balloon and the gutter of the panel with this corner, in the panel's units."""
    def between(high, low, start=4, end=396):
        found = [
            word for word in words
            if left + start < word["left"] / scale and word["right"] / scale < left + end
            and top + high < (word["y"] - word["height"] / 2) / scale
            and (word["y"] + word["height"] / 2) / scale < top + low
        ]
        for one, other in zip(found, found[1:]):
            drop = (other["y"] - one["y"]) / one["height"]
            is_beside = abs(drop) < 0.5 and other["left"] > one["right"]
            assert is_beside or drop >= 1, f"{other} doesn't come after {one}"
        return " ".join(word["text"] for word in found)

    mark = between(420, 470, end=72)
    is_marked = mark == "finished next day"
    gutter = f"{between(420, 470, start=72)} ({mark})" if is_marked else between(420, 470)
    return between(29, 210), between(210, 416), gutter


def expect_all_lettered(game, heard, unheard=()):
    """Returns each panel's card and balloon, once they're found to be whole in both places."""
    game.open_after(heard, unheard)
    game.click(".strip header button")
    game.wait_for("window.savedWords != null")
    saved, panels = game.run("savedWords"), game.run(PANELS)
    assert len(panels) == len(heard) + (len(heard) == 30), len(panels)

    lettered = []
    for number, (label, scale, words) in enumerate(panels, 1):
        card, balloon, gutter = read(words, scale, 0, 0)
        in_picture = read(saved, 1.5, 30 + 416 * (number % 4), 30 + 470 * (number // 4))
        assert in_picture == (card, balloon, gutter), f"panel {number} is saved as {in_picture}"

        # The label is what a screen reader is given, and the page tests read that.
        meant = re.search(r"Her card: (.*?)(?: You: |$)", label)
        assert card == (meant[1] if meant else ""), f"“{card}” is the card of: {label}"
        missed = re.search(r"Unheard: (.*)", label)
        assert gutter == (f"…{missed[1]}" if missed else ""), f"“{gutter}” is the gutter of: {label}"
        if number <= 30:
            bare = re.sub("[,.?—…]", "", balloon)
            assert bare.lower() == heard[number - 1].lower(), f"“{balloon}” is said in: {label}"
        lettered.append((card, balloon))

    return lettered


def cut_off(clauses, rng):
    words = " ".join(rng.sample(clauses, len(clauses))).split()
    return " ".join(words[:rng.randint(0, len(words))])


def finished_late(story):
    """What she hears and misses if every other day is cut off, and the next begins by finishing it."""
    heard, unheard = [], []
    for first, second in zip(story[::2], story[1::2]):
        beginning, rest = first[0].split(" ", 1)
        today = " ".join([f"as I was saying {rest}", *second]).rsplit(" ", 1)
        heard += [beginning, today[0]]
        unheard += [" ".join([rest, *first[1:]]), today[1]]
    return heard, unheard


with Game(preload=WATCH) as game:
    story = []
    for day in range(1, 31):
        game.open_on_day(day)
        story.append(game.clauses())

    long = ("I do not care about mangoes when you look like that "
            "you are not doing enough boasting for someone so")
    *_, (_, balloon), (card, _) = expect_all_lettered(game, [""] * 15 + [long, ""])
    assert balloon == ("I do not care about mangoes when you look like that, "
                       "you are not doing enough boasting for someone so—"), balloon
    assert card == ("“I do not care about mangoes when you look like that.” Just like that? "
                    "You might have said something nice first. P.S. “You are not doing enough "
                    "boasting for someone so…” I suspect a compliment, and have blushed on "
                    "account."), card

    # Her guess is a postscript in panel 3, and the whole of her last card.
    lettered = expect_all_lettered(
        game,
        ["", "is that book any good the butler"] + [""] * 27 + ["there is"],
        ["", "did it with a durian"] + [""] * 27 + ["a stool here with your name on it"])
    assert [lettered[2][0], lettered[30][0]] == [
        "Nobody has died yet, but I remain hopeful. "
        "P.S. “The butler…” That had the look of a joke. The awnings got the end.",
        "“There is…” I suspect an offer. I held out my hand for a mile.",
    ], lettered

    # All but the last word is more than she ever has time to hear, and gets a postscript.
    expect_all_lettered(game, [" ".join(clauses).rsplit(" ", 1)[0] for clauses in story])
    for seed in range(2):
        rng = random.Random(seed)
        expect_all_lettered(game, [cut_off(clauses, rng) for clauses in story])

    # These have the fullest balloons, and the fullest gutters that are marked.
    expect_all_lettered(game, *finished_late(story))
    marked = [label.endswith("(finished next day)") for label, *_ in game.run(PANELS)]
    assert marked == [True, False] * 15 + [False], marked
