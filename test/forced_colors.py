#!/usr/bin/env python3
"""In both high-contrast themes, all of the page can be read, and its states can be told apart.

A page test can't force colors, and sees only a canvas's pixels.
"""
import json
import tempfile

from support.chromium import HELD_CLOCK, Browser, serve_site

# These go by the latest screenshot, which has two pixels to the point.
LOOK = """
let pen
window.keep = async png => {
  const picture = await createImageBitmap(new Blob([Uint8Array.from(atob(png), it => it.charCodeAt(0))]))
  pen = new OffscreenCanvas(picture.width, picture.height).getContext("2d", { willReadFrequently: true })
  pen.drawImage(picture, 0, 0)
}

const linear = level => level <= 10 ? level / 3294.6 : ((level / 255 + 0.055) / 1.055) ** 2.4
function brightnesses({ x, y, width, height }) {
  const { data } = pen.getImageData(2 * x, 2 * y, 2 * width, 2 * height)
  return Array.from({ length: data.length / 4 }, (_, at) =>
    [0.2126, 0.7152, 0.0722].reduce((sum, part, k) => sum + part * linear(data[4 * at + k]), 0.05))
}

// WCAG's ratio between the lightest and the darkest pixel in these boxes.
window.contrast = (...boxes) => {
  const levels = boxes.flatMap(brightnesses).sort((a, b) => a - b)
  return levels.at(-1) / levels[0]
}

window.all = selector => [...document.querySelectorAll(selector)]
window.box = element => element.getBoundingClientRect()
window.point = (element, across, down) => {
  const { x, y, width, height } = box(element)
  return { x: x + width * across, y: y + height * down, width: 0.5, height: 0.5 }
}

window.pixels = element => brightnesses(box(element)).join()
window.word = text => all(".spoken").find(word => word.textContent == text)
window.markOf = (element, part) => getComputedStyle(element, part).borderBottom
window.keys = () => all(".key").map(key => markOf(key, "::before"))

// Each text, icon and handle that's shown, with its contrast. A dialog dims what's behind it.
window.contrasts = () => (all("dialog").length ? all("dialog *") : all("main *"))
  .filter(element => element.checkVisibility({ visibilityProperty: true }) && !element.closest(".sr-only"))
  .flatMap(element => element.matches("svg, .sortable-handle")
    ? [[element.closest("[aria-label]")?.ariaLabel ?? "an icon", middleOf(box(element))]]
    : [...element.childNodes].filter(node => node instanceof Text && node.data.trim()).map(text => {
        const range = new Range()
        range.selectNode(text)
        return [text.data, range.getClientRects()[0]]
      }))
  .filter(([, { y, height }]) => y >= 0 && y + height <= innerHeight)
  .map(([name, place]) => [name, contrast(place)])

const middleOf = ({ x, y, width, height }) =>
  ({ x: x + width / 4, y: y + height / 4, width: width / 2, height: height / 2 })

window.mismatches = legend => all(".word")
  .filter(word => markOf(word.firstElementChild) != legend[word.ariaLabel.match(/: (.*?),/)[1]])
  .map(word => word.ariaLabel)
"""

READABLE, VISIBLE = 4.5, 3
SOUND = "all('[aria-label=Sound]')[0]"

# Her first ten wishes, which make a closeness of 30.
WISHES = [
    "your hat is ridiculous in the best way", "is that book any good",
    "seven across is always mango", "I could make you better coffee",
    "how could you and in public too", "what is your problem with name tags",
    "you would make a lovely shrub", "what is that thing going to be", "I saved you a cold one",
    "I see the cake was attacked",
]


def look(browser):
    browser.run("pass(0).then(() => document.getAnimations().forEach(animation => animation.cancel()))")
    browser.run(f"keep({json.dumps(browser.call('Page.captureScreenshot')['data'])})")


def open_after(browser, heard, unheard=()):
    browser.call("Storage.clearDataForOrigin", origin=address, storageTypes="all")
    browser.open_after(heard, unheard)


def check_first_day(browser):
    open_after(browser, [])
    browser.choose(["your hat", "I have been", "take a mango", "are you lost"])
    look(browser)
    choices = browser.run("all('.clause').map(clause => contrast(box(clause)))")
    assert len(choices) == 4 and min(choices) >= READABLE, f"the choices' contrasts are {choices}"

    keys = browser.run("keys()")
    assert len({key.split()[1] for key in keys}) == 3, f"the legend's marks are {keys}"
    assert browser.run("['hat', 'mango', 'far'].map(text => markOf(word(text)))") == keys

    switch = []
    for _ in ["on", "off"]:
        look(browser)
        assert browser.run(f"contrast(box({SOUND}))") >= VISIBLE, "the Sound button doesn't show"
        switch.append(browser.run(f"pixels({SOUND})"))
        browser.run(f"{SOUND}.click()")
    assert switch[0] != switch[1], "the Sound button looks the same on and off"

    # "Hat" is said from 380 to 715 ms after the 2400 ms that the train takes to come.
    browser.click(".main-button")
    browser.run("pass(0).then(() => pass(2900))")
    look(browser)
    assert browser.run("all('.said .spoken').map(word => word.textContent)") == ["your", "hat"]
    said = browser.run("contrast(point(word('hat'), 0.04, 0.5), point(word('is'), 0.9, 0.1))")
    assert said >= VISIBLE, "a word that's been said looks like the next one"


def check_closeness(browser):
    open_after(browser, WISHES)
    look(browser)
    assert browser.run("all('.score')[0].textContent") == "Closeness 30"
    come = browser.run("contrast(...[0.15, 0.45].map(far => point(all('.track')[0], far, 0.5)))")
    assert come >= VISIBLE, "the bar doesn't show how far you've come"
    like_last = browser.run("""all(".station").map((station, _, stations) =>
        contrast(point(station, 0.5, 0.5), point(stations.at(-1), 0.5, 0.5)))""")
    assert [ratio >= VISIBLE for ratio in like_last] == [True, True, False, False], like_last


def expect_readable(browser, when):
    look(browser)
    contrasts = browser.run("contrasts()")
    faint = [name for name, ratio in contrasts if ratio < READABLE]
    assert len(contrasts) > 3 and not faint, f"{when}, these are faint: {faint}"


def check_whole_day(browser):
    """Day 3 has a vendor's cry, and here a fifth choice."""
    open_after(browser, ["", "the butler"], ["", "did it with a durian"])
    expect_readable(browser, "before choosing")
    browser.choose(["seven across", "as I was saying", "you have some", "I hate it"])
    expect_readable(browser, "while arranging")
    legend = dict(zip(browser.run("all('.key').map(key => key.textContent)"), browser.run("keys()")))
    assert not browser.run(f"mismatches({json.dumps(legend)})")

    for control in [SOUND, "all('.late')[0]", "all('.choice[aria-pressed=false]')[0]",
                    "all('.sortable-handle')[0]", "all('.main-button')[0]"]:
        spot = browser.run(f"point({control}, 0.5, 0.5)")
        browser.call("Input.dispatchMouseEvent", type="mouseMoved", x=spot["x"], y=spot["y"])
        expect_readable(browser, f"with the pointer on {control}")

    browser.click(".main-button")
    browser.run("pass(0).then(() => pass(6000))")
    expect_readable(browser, "while the train passes")
    assert not browser.run(f"mismatches({json.dumps(legend)})")
    browser.run("pass(6000)")
    assert browser.run("all('.parted').length") > 0
    expect_readable(browser, "once the train has gone")

    for tool in ["How to play", "Start over"]:
        browser.click(f"[aria-label='{tool}']")
        browser.wait_for("all('dialog').length > 0")
        expect_readable(browser, f"in the dialog for {tool}")
        browser.click("dialog button")
        browser.wait_for("all('dialog').length == 0")

    open_after(browser, [""] * 30)
    expect_readable(browser, "at the end")


address = serve_site()
with tempfile.TemporaryDirectory(ignore_cleanup_errors=True) as profile:
    with Browser(address, profile, ["--mute-audio"]) as browser:
        browser.preload(HELD_CLOCK + LOOK)
        browser.call("Emulation.setDeviceMetricsOverride", width=1000, height=1050,
                     deviceScaleFactor=2, mobile=False)
        for theme in ["light", "dark"]:
            print(f"In the {theme} theme:")
            browser.call("Emulation.setEmulatedMedia", features=[
                {"name": "forced-colors", "value": "active"},
                {"name": "prefers-color-scheme", "value": theme},
            ])
            check_first_day(browser)
            check_closeness(browser)
            check_whole_day(browser)
