#!/usr/bin/env -S python3 -B
"""With forced colors, whatever is chosen or open can be read, and is plainly the chosen one."""
from support.chromium import open_browser

COLORS = """
  const mix = (over, under) => {
    const [r, g, b, alpha = 1] = over.match(/[\\d.]+/g).map(Number)
    return [r, g, b].map((it, at) => it * alpha + under[at] * (1 - alpha))
  }
  const ground = it => it ? mix(getComputedStyle(it).backgroundColor, ground(it.parentElement)) : [255, 255, 255]
  const light = color => color
    .map(it => it / 255).map(it => it <= 0.04045 ? it / 12.92 : ((it + 0.055) / 1.055) ** 2.4)
    .reduce((sum, it, at) => sum + it * [0.2126, 0.7152, 0.0722][at], 0.05)
  const ratio = (a, b) => Math.max(light(a), light(b)) / Math.min(light(a), light(b))
  const contrast = (it, color) => ratio(mix(color, ground(it)), ground(it))
"""

# 7 to 1 is WCAG's enhanced contrast for text.
FAINT_WORDS = """selector => [...document.querySelectorAll(selector)]
  .filter(it => contrast(it, getComputedStyle(it).color) < 7).map(it => it.textContent)"""

with open_browser() as browser:
    for scheme in ["light", "dark"]:
        tab = browser.fresh_tab()
        tab.set_up(scheme=scheme, forced_colors="active")
        tab.visit("/sheep/paladin")
        tab.click("Count")
        tab.run(COLORS)
        for selector in [".tray button", ".slot > *", ".tools button", "[aria-selected=true]", ".note .wrong"]:
            assert tab.run(f"document.querySelector('{selector}') != null"), selector
            faint = tab.run(f"({FAINT_WORDS})('{selector}')")
            assert faint == [], f"in the {scheme} theme, these can't be read: {faint}"
