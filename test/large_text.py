#!/usr/bin/env -S python3 -B
"""With the browser's font at 24 pixels and a window 390 wide, every screen fits the window's width."""
from support.chromium import open_browser
from support.screens import walk

# Nothing scrolls sideways, every control is within the window, and every word is whole, on one line,
# and within each box that it's in.
FAULTS = """{
  const faults = [], page = document.documentElement
  const is_within = (box, outer) => box.left > outer.left - 1 && box.right < outer.right + 1
  for (const it of [page, ...document.querySelectorAll("dialog")]) {
    if (it.scrollWidth > it.clientWidth) faults.push(`${it.localName} scrolls sideways`)
  }
  for (const it of document.querySelectorAll("a, button, input")) {
    if (!is_within(it.getBoundingClientRect(), { left: 0, right: page.clientWidth })) {
      faults.push(`${it.ariaLabel ?? it.textContent} is past the edge`)
    }
  }

  const texts = document.createTreeWalker(document.body, NodeFilter.SHOW_TEXT), range = new Range()
  for (let text; text = texts.nextNode();) {
    if (text.parentElement.closest("svg, .sr-only") || !text.parentElement.checkVisibility()) continue
    for (const word of text.data.matchAll(/[^\\s-]+/g)) {
      range.setStart(text, word.index)
      range.setEnd(text, word.index + word[0].length)
      if (range.getClientRects().length > 1) faults.push(`${word[0]} is broken`)
      const control = text.parentElement.closest("a, button")?.getBoundingClientRect()
      const { top, bottom } = range.getBoundingClientRect()
      if (top < control?.top - 1 || bottom > control?.bottom + 1) faults.push(`${word[0]} is too high for its control`)
      for (let box = text.parentElement; box; box = box.parentElement) {
        if (box.getClientRects().length && !is_within(range.getBoundingClientRect(), box.getBoundingClientRect())) {
          faults.push(`${word[0]} spills out of its ${box.localName}`)
          break
        }
      }
    }
  }
  faults
}"""

# On a touch screen, Stet's look lets the buttons and the plain text grow too.
with open_browser() as browser:
    for has_touch in [False, True]:
        tab = browser.fresh_tab()
        tab.set_up(width=390, font=24, has_touch=has_touch)
        faults = {screen: found for screen in walk(tab) if (found := tab.run(FAULTS))}
        assert tab.run("getComputedStyle(document.documentElement).fontSize") == "24px"
        assert tab.run("matchMedia('(pointer: coarse)').matches") == has_touch
        assert faults == {}, "".join(f"\nat {screen}, {has_touch=}: {found}" for screen, found in faults.items())
