#!/usr/bin/env -S python3 -B
"""With forced colors, whatever is chosen or open can be read, and is plainly the chosen one."""
from support.chromium import open_browser
from support.screens import walk

COLORS = """
  const mix = (over, under) => {
    const [r, g, b, alpha = 1] = over.match(/[\\d.]+/g).map(Number)
    return [r, g, b].map((it, at) => it * alpha + under[at] * (1 - alpha))
  }
  const ground = it => it ? mix(getComputedStyle(it).backgroundColor, ground(it.parentElement)) : [255, 255, 255]
  const light = color => color
    .map(it => it / 255).map(it => it <= 0.04045 ? it / 12.92 : ((it + 0.055) / 1.055) ** 2.4)
    .reduce((sum, it, at) => sum + it * [0.2126, 0.7152, 0.0722][at], 0.05)
  const ratio = (a, b) => Math.max(light(a), light(b)) / Math.min(light(a), light(b))
  const contrast = (it, color) => ratio(mix(color, ground(it)), ground(it))
"""

# 7 to 1 is WCAG's enhanced contrast for text.
FAINT_WORDS = """selector => [...document.querySelectorAll(selector)]
  .filter(it => contrast(it, getComputedStyle(it).color) < 7).map(it => it.textContent)"""

# The chosen one's words and lines stand out from its ground, and it differs from its neighbors by
# its ground or by a heavy border.
FAULTS = """() => {
  const faults = []
  for (const chosen of document.querySelectorAll("[aria-pressed=true], [aria-selected=true], [aria-current=true]")) {
    const name = chosen.textContent
    for (const it of [chosen, ...chosen.querySelectorAll(":not(svg *, .sr-only)")]) {
      const has_words = [...it.childNodes].some(node => node.nodeType == Node.TEXT_NODE && node.data.trim())
      if (has_words && contrast(it, getComputedStyle(it).color) < 7) faults.push(`${it.textContent} is faint`)
    }
    for (const line of chosen.querySelectorAll(".track, .landing, .start, .glyph")) {
      const { stroke, fill } = getComputedStyle(line)
      if (contrast(line, stroke == "none" ? fill : stroke) < 3) faults.push(`${name} has a faint drawing`)
    }

    const around = ground(chosen.parentElement)
    const is_ringed = [null, "::after"].map(part => getComputedStyle(chosen, part)).some(it =>
      parseFloat(it.borderLeftWidth) >= 3 && ratio(mix(it.borderLeftColor, around), around) >= 3)
    if (!is_ringed && ratio(ground(chosen), around) < 3) faults.push(`${name} doesn't look chosen`)
  }
  return faults
}"""

with open_browser() as browser:
    for scheme in ["light", "dark"]:
        tab = browser.fresh_tab()
        tab.set_up(scheme=scheme, forced_colors="active")
        for screen in walk(tab):
            faults = tab.run(f"{{ {COLORS}; ({FAULTS})() }}")
            assert faults == [], f"at {screen}, in the {scheme} theme: {faults}"

        tab = browser.fresh_tab()
        tab.set_up(scheme=scheme, forced_colors="active")
        tab.visit("/sheep/paladin")
        tab.click("Count")
        for selector in [".tray button", ".slot > *", ".tools button", "[aria-selected=true]", ".note .wrong"]:
            assert tab.run(f"document.querySelector('{selector}') != null"), selector
            faint = tab.run(f"{{ {COLORS}; ({FAINT_WORDS})('{selector}') }}")
            assert faint == [], f"in the {scheme} theme, these can't be read: {faint}"
