#!/usr/bin/env python3
"""Leaves an evening at the booth on a phone with a large font, which a page test can't set."""
from chromium import EVENINGS_KEY, RECORD_KEY, RIDE_KEY, button, open_tab

WARNINGS_IN_SIGHT = """{
  const booth = document.querySelector('dialog'), edges = booth.getBoundingClientRect()
  const warnings = [...booth.querySelectorAll('p')].filter(line => line.innerText.includes('as a loss'))
  const boxes = [...warnings, %s].map(part => part.getBoundingClientRect())
  const top = Math.max(edges.top, visualViewport.offsetTop)
  const bottom = Math.min(edges.bottom, visualViewport.offsetTop + visualViewport.height)
  warnings.length == 2 && boxes.every(box => box.top >= top && box.bottom <= bottom)
}""" % button("Climb on")


def record(tab):
    return [tab.stored(RECORD_KEY), tab.stored(EVENINGS_KEY)]


with open_tab() as tab:
    for width, height, font in (360, 640, 20), (667, 331, 20), (320, 256, 16), (360, 640, 32), (667, 331, 32):
        print(width, "by", height, "with a font of", font)
        tab.ask("localStorage.clear()")
        tab.resize(width, height)
        tab.call("Page.setFontSizes", fontSizes={"standard": font})
        tab.follow_link("?evening=11")
        tab.click("Peek")
        tab.click("New ride")
        tab.wait_for("document.activeElement.select() ?? true")
        tab.call("Input.insertText", text="5")
        tab.press_enter()
        assert record(tab) == [None, None], record(tab)
        tab.wait_for(f"document.activeElement == {button('Cancel')} && document.querySelector('dialog input').value == 5")
        tab.wait_for(WARNINGS_IN_SIGHT)
        tab.click("Climb on")
        tab.wait_for(f"JSON.parse(localStorage['{RIDE_KEY}']).ticket == 5")
        assert record(tab) == [[{"ticket": 11, "is_win": False}]] * 2, record(tab)
