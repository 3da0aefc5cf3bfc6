#!/usr/bin/env python3
"""With type of up to 24 pixels, a passing's stage, words and button are in view together.

A page test can't set the browser's size of type.
"""
import itertools
import random

from support.game import HELD_CLOCK, Game

LOOK = """
window.look = () => {
  const all = selector => [...document.querySelectorAll(selector)]
  const box = element => element.getBoundingClientRect()
  const overlap = (a, b) =>
    a.left < b.right && b.left < a.right && a.top < b.bottom && b.top < a.bottom
  const { clientWidth, clientHeight } = document.documentElement
  const isOnScreen = ({ left, top, right, bottom }) =>
    left >= 0 && top >= 0 && right <= clientWidth && bottom <= clientHeight

  // The footer has the button, and hides whatever is behind it.
  const [stage] = all(".stage canvas"), [footer] = all(".desk footer")
  const hidden = all(".stage canvas, .word, .main-button").filter(element =>
    !isOnScreen(box(element)) || !footer.contains(element) && overlap(box(element), box(footer)))
  return {
    hidden: hidden.map(element => element.textContent || "the stage"),
    stage: box(stage).height,
    words: all(".spoken").map(word => parseFloat(getComputedStyle(word).fontSize)),
  }
}

window.watch = async () => {
  const looks = []
  for (await pass(0); document.querySelector(".passing"); await pass(500)) looks.push(look())
  return looks
}
"""

ORDINARY = 16

# What she heard and missed on the day before day 16, which then has fifty words.
FIFTY_WORDS = (16, "those", "flowers look worse than any patient")

# Day 18 has a cry among its words, and day 2 has short clauses.
DAYS = [FIFTY_WORDS, (16, "", ""), (18, "", ""), (2, "your hat is ridiculous", "in the best way")]

# The smallest screens, and each side of where styles change.
EDGES = [(width, height)
         for width, height in itertools.product([320, 360, 561, 568, 701, 768, 860, 861, 1024, 1920],
                                                [320, 500, 501, 568, 601, 720, 721, 768, 1080])
         if max(width, height) >= 568]


def set_screen(game, width, height, type_size):
    game.resize(width, height)
    game.call("Page.setFontSizes", fontSizes={"standard": type_size})


def expect_room(look, ordinary, where):
    assert not look["hidden"], f"{where}, these are out of view: {look['hidden']}"
    assert look["stage"] >= ordinary["stage"] * 2 / 3, (
        f"{where}, the stage is {look['stage']} tall, against {ordinary['stage']}")
    assert all(size >= least for size, least in zip(look["words"], ordinary["words"], strict=True)), (
        f"{where}, the words are smaller than with ordinary type")


def watch_fifty_words(game, width, height, type_size):
    set_screen(game, width, height, type_size)
    game.open_on_day(*FIFTY_WORDS)
    game.start_saying(game.clauses())
    looks = game.run("watch()")
    assert len(looks) > 20 and len(looks[0]["words"]) == 50, looks
    return looks


def draw_screen(rng):
    short, long = rng.randrange(320, 1200), rng.randrange(568, 2000)
    return rng.choice([(short, long), (long, short)])


def look_at(game, screen, type_size):
    """Looks at the passing that's under way, on another screen."""
    set_screen(game, *screen, type_size)
    return game.run("document.querySelector('.passing').scrollIntoView(), look()")


with Game(["--mute-audio"], preload=HELD_CLOCK + LOOK) as game:
    for *screen, type_size in [(1536, 730, 24), (1024, 768, 24), (390, 664, 24), (320, 568, 24),
                               (568, 320, 24), (900, 740, 20)]:
        ordinary = watch_fifty_words(game, *screen, ORDINARY)[0]
        for look in watch_fifty_words(game, *screen, type_size):
            expect_room(look, ordinary, f"at {screen} with type of {type_size}")

    rng = random.Random(0)
    for day in DAYS:
        game.open_on_day(*day)
        clauses = game.clauses()
        game.start_saying(rng.sample(clauses, len(clauses)))
        game.pass_time(0)
        screens = [draw_screen(rng) for _ in range(25)] + (EDGES if day == FIFTY_WORDS else [])
        for screen in screens:
            ordinary = look_at(game, screen, ORDINARY)
            for type_size in [rng.randrange(17, 24), 24]:
                where = f"on day {day[0]} at {screen} with type of {type_size}"
                expect_room(look_at(game, screen, type_size), ordinary, where)
