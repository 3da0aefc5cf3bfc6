#!/usr/bin/env python3
"""In both high-contrast themes, all of the page can be read, and its states can be told apart.

A page test can't force colors, and sees only a canvas's pixels.
"""
import json

from support.game import HELD_CLOCK, Game

# These go by the latest screenshot, which has two pixels to the point.
LOOK = """
let pen
window.keep = async png => {
  const picture = await createImageBitmap(new Blob([Uint8Array.from(atob(png), it => it.charCodeAt(0))]))
  pen = new OffscreenCanvas(picture.width, picture.height).getContext("2d", { willReadFrequently: true })
  pen.drawImage(picture, 0, 0)
}

const linear = level => level <= 10 ? level / 3294.6 : ((level / 255 + 0.055) / 1.055) ** 2.4
function brightnesses({ x, y, width, height }) {
  const { data } = pen.getImageData(2 * x, 2 * y, 2 * width, 2 * height)
  return Array.from({ length: data.length / 4 }, (_, at) =>
    [0.2126, 0.7152, 0.0722].reduce((sum, part, k) => sum + part * linear(data[4 * at + k]), 0.05))
}

// WCAG's ratio between the lightest and the darkest pixel in these boxes.
window.contrast = (...boxes) => {
  const levels = boxes.flatMap(brightnesses).sort((a, b) => a - b)
  return levels.at(-1) / levels[0]
}

window.all = selector => [...document.querySelectorAll(selector)]
window.box = element => element.getBoundingClientRect()
window.point = (element, across, down) => {
  const { x, y, width, height } = box(element)
  return { x: x + width * across, y: y + height * down, width: 0.5, height: 0.5 }
}

window.pixels = element => brightnesses(box(element)).join()
window.word = text => all(".spoken").find(word => word.textContent == text)
window.markOf = (element, part) => getComputedStyle(element, part).borderBottom
window.keys = () => all(".key").map(key => markOf(key, "::before"))

// Each text, icon and handle that's shown, with its contrast. A dialog dims what's behind it.
window.contrasts = () => (all("dialog").length ? all("dialog *") : all("main *"))
  .filter(element => element.checkVisibility({ visibilityProperty: true }) && !element.closest(".sr-only"))
  .flatMap(element => element.matches("svg, .sortable-handle")
    ? [[element.closest("[aria-label]")?.ariaLabel ?? "an icon", middleOf(box(element))]]
    : [...element.childNodes].filter(node => node instanceof Text && node.data.trim()).map(text => {
        const range = new Range()
        range.selectNode(text)
        return [text.data, range.getClientRects()[0]]
      }))
  .filter(([, { y, height }]) => y >= 0 && y + height <= innerHeight)
  .map(([name, place]) => [name, contrast(place)])

const middleOf = ({ x, y, width, height }) =>
  ({ x: x + width / 4, y: y + height / 4, width: width / 2, height: height / 2 })

window.mismatches = legend => all(".word")
  .filter(word => markOf(word.firstElementChild) != legend[word.ariaLabel.match(/: (.*?),/)[1]])
  .map(word => word.ariaLabel)
"""

READABLE, VISIBLE = 4.5, 3
SOUND = "all('[aria-label=Sound]')[0]"

# Her first ten wishes, which make a closeness of 30.
WISHES = [
    "your hat is ridiculous in the best way", "is that book any good",
    "seven across is always mango", "I could make you better coffee",
    "how could you and in public too", "what is your problem with name tags",
    "you would make a lovely shrub", "what is that thing going to be", "I saved you a cold one",
    "I see the cake was attacked",
]


def look(game):
    game.run("pass(0).then(() => document.getAnimations().forEach(animation => animation.cancel()))")
    game.run(f"keep({json.dumps(game.call('Page.captureScreenshot')['data'])})")


def check_first_day(game):
    game.open_on_day(1)
    game.choose(["your hat", "I have been", "take a mango", "are you lost"])
    look(game)
    choices = game.run("all('.clause').map(clause => contrast(box(clause)))")
    assert len(choices) == 4 and min(choices) >= READABLE, f"the choices' contrasts are {choices}"

    keys = game.run("keys()")
    assert len({key.split()[1] for key in keys}) == 3, f"the legend's marks are {keys}"
    assert game.run("['hat', 'mango', 'far'].map(text => markOf(word(text)))") == keys

    switch = []
    for _ in ["on", "off"]:
        look(game)
        assert game.run(f"contrast(box({SOUND}))") >= VISIBLE, "the Sound button doesn't show"
        switch.append(game.run(f"pixels({SOUND})"))
        game.run(f"{SOUND}.click()")
    assert switch[0] != switch[1], "the Sound button looks the same on and off"

    # "Hat" is said from 380 to 715 ms after the 2400 ms that the train takes to come.
    game.fold_awnings()
    game.pass_time(2900)
    look(game)
    assert game.texts(".said .spoken") == ["your", "hat"]
    said = game.run("contrast(point(word('hat'), 0.04, 0.5), point(word('is'), 0.9, 0.1))")
    assert said >= VISIBLE, "a word that's been said looks like the next one"


def check_closeness(game):
    game.open_after(WISHES)
    look(game)
    assert game.texts(".score") == ["Closeness 30"]
    come = game.run("contrast(...[0.15, 0.45].map(far => point(all('.track')[0], far, 0.5)))")
    assert come >= VISIBLE, "the bar doesn't show how far you've come"
    like_last = game.run("""all(".station").map((station, _, stations) =>
        contrast(point(station, 0.5, 0.5), point(stations.at(-1), 0.5, 0.5)))""")
    assert [ratio >= VISIBLE for ratio in like_last] == [True, True, False, False], like_last


def expect_readable(game, when):
    look(game)
    contrasts = game.run("contrasts()")
    faint = [name for name, ratio in contrasts if ratio < READABLE]
    assert len(contrasts) > 3 and not faint, f"{when}, these are faint: {faint}"


def check_whole_day(game):
    """Day 3 has a vendor's cry, and here a fifth choice."""
    game.open_on_day(3, "the butler", "did it with a durian")
    expect_readable(game, "before choosing")
    game.choose(["seven across", "as I was saying", "you have some", "I hate it"])
    expect_readable(game, "while arranging")
    legend = dict(zip(game.texts(".key"), game.run("keys()")))
    assert not game.run(f"mismatches({json.dumps(legend)})")

    for control in [SOUND, "all('.fifth-choice')[0]", "all('.choice[aria-pressed=false]')[0]",
                    "all('.sortable-handle')[0]", "all('.main-button')[0]"]:
        spot = game.run(f"point({control}, 0.5, 0.5)")
        game.call("Input.dispatchMouseEvent", type="mouseMoved", x=spot["x"], y=spot["y"])
        expect_readable(game, f"with the pointer on {control}")

    game.fold_awnings()
    game.pass_time(6000)
    expect_readable(game, "while the train passes")
    assert not game.run(f"mismatches({json.dumps(legend)})")
    game.pass_time(6000)
    game.wait_for_parting()
    expect_readable(game, "once the train has gone")

    for tool in ["How to play", "Start over"]:
        game.click(f"[aria-label='{tool}']")
        game.wait_for_element("dialog")
        expect_readable(game, f"in the dialog for {tool}")
        game.click("dialog button")
        game.wait_for("all('dialog').length == 0")

    game.open_on_day(31)
    expect_readable(game, "at the end")


with Game(["--mute-audio"], preload=HELD_CLOCK + LOOK) as game:
    game.resize(1000, 1050, density=2)
    for theme in ["light", "dark"]:
        print(f"In the {theme} theme:")
        game.emulate({"forced-colors": "active", "prefers-color-scheme": theme})
        check_first_day(game)
        check_closeness(game)
        check_whole_day(game)
