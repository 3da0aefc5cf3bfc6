#!/usr/bin/env python3
"""A passing that's in the strip is still there after the browser has been killed."""
import time

from support.game import Game

PANELS = "[...document.querySelectorAll('.panels canvas')].map(panel => panel.ariaLabel)"

with Game() as game:
    # Chromium is quick to put a site's first save on the disk, and slow with those that follow.
    for _ in range(2):
        game.start_saying(game.clauses()[:1])
        game.next_morning()
    played = game.run(PANELS)
    assert len(played) == 2, played
    time.sleep(2)

    game.kill()
    game.start()
    game.wait_for(f"{PANELS}.length == 2", seconds=20)
    kept = game.run(PANELS)
    assert kept == played, f"played {played}, but kept {kept}"
