#!/usr/bin/env python3
"""Her card keeps off her window and the bar while it's being held up, and its type stays large.

A page test sees neither an animation nor a font's size.
"""
from support.game import Game

HEARD = ("I do not care about mangoes when you look like that "
         "you are not doing enough boasting for someone so")

# The moments of the card's entrance at which it's over the stage from the top of the bar down.
COVERING = """(() => {
  const card = document.querySelector(".reply")
  const stage = document.querySelector(".stage canvas").getBoundingClientRect()

  // This starts the entrance again, however long ago it ended.
  card.style.animation = "none"
  card.getAnimations()
  card.style.animation = ""
  const [entrance] = card.getAnimations()

  const { endTime } = entrance.effect.getComputedTiming()
  return Array.from({ length: 51 }, (_, step) => endTime * step / 50).filter(moment => {
    entrance.currentTime = moment
    const { top, bottom } = card.getBoundingClientRect()
    return bottom > stage.top + stage.height * 157 / 520 && top < stage.bottom
  })
})()"""

TYPE_SIZES = """[...document.querySelectorAll(".reply small, .reply p")]
  .map(line => parseFloat(getComputedStyle(line).fontSize))"""

# The heading, the message and the postscript, in pixels.
PHONE_SIZES = [11.2, 17.6, 16.8]

with Game() as game:
    game.open_on_day(17, HEARD)
    for screen in [(320, 568), (844, 390), (870, 800), (1024, 768), (1280, 800), (1920, 1080)]:
        game.resize(*screen)
        covering, sizes = game.run(COVERING), game.run(TYPE_SIZES)
        assert not covering, f"at {screen}, the card is in the way at {covering} ms"
        assert all(size >= least for size, least in zip(sizes, PHONE_SIZES, strict=True)), sizes
