#!/usr/bin/env python3
"""A passing that's in the strip is still there after the browser has been killed."""
import tempfile
import time

from support.chromium import Browser, serve_site

PANELS = "[...document.querySelectorAll('.panels canvas')].map(panel => panel.ariaLabel)"


def play_a_day(browser):
    browser.click(".arranging .choice")
    browser.click(".arranging .main-button[aria-disabled=false]")
    browser.click(".parted .main-button")


address = serve_site()
with tempfile.TemporaryDirectory(ignore_cleanup_errors=True) as profile:
    # Chromium is quick to put a site's first save on the disk, and slow with those that follow.
    with Browser(address, profile) as browser:
        play_a_day(browser)
        play_a_day(browser)
        played = browser.run(PANELS)
        assert len(played) == 2, played
        time.sleep(2)

    with Browser(address, profile) as browser:
        browser.wait_for(f"{PANELS}.length == 2", seconds=20)
        kept = browser.run(PANELS)
        assert kept == played, f"played {played}, but kept {kept}"
