#!/usr/bin/env python3
"""With the browser set to reduce motion, the stage is still until the train goes by.

A page test reads one pixel at a time, and this compares all of them.
"""
from support.game import HELD_CLOCK, Game


def moves_in_a_second(game):
    pictures = []
    for milliseconds in [0, 1000]:
        game.pass_time(milliseconds)
        pictures.append(game.run("document.querySelector('.stage canvas').toDataURL()"))
    return pictures[0] != pictures[1]


with Game(["--mute-audio"], preload=HELD_CLOCK) as game:
    # Day 13 has rain.
    game.emulate({"prefers-reduced-motion": "no-preference"})
    game.open_on_day(13)
    assert moves_in_a_second(game), "without the setting, the stage is still"

    game.emulate({"prefers-reduced-motion": "reduce"})
    game.open_on_day(13)
    assert not moves_in_a_second(game), "the stage moves while the train waits"

    # With any driver, she's still in earshot after five seconds.
    game.start_saying(game.clauses()[:1])
    for second in range(1, 6):
        assert moves_in_a_second(game), f"the stage is still in second {second} of the passing"
