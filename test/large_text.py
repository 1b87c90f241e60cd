#!/usr/bin/env -S python3 -B
"""With the browser's font at 24 pixels and a window 390 wide, the page fits the window's width."""
from support.chromium import open_browser

OUTSIDE = """[...document.querySelectorAll("a, button, input")]
  .filter(it => it.getBoundingClientRect().right > document.documentElement.clientWidth)
  .map(it => it.ariaLabel ?? it.textContent)"""

with open_browser() as browser:
    tab = browser.fresh_tab()
    tab.set_up(width=390, font=24)
    tab.visit("/sheep/paladin")
    tab.click("Count")
    assert tab.run("getComputedStyle(document.documentElement).fontSize") == "24px"
    outside = tab.run(OUTSIDE)
    assert outside == [], f"these lie past the right edge: {outside}"
