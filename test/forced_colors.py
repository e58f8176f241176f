#!/usr/bin/env python3
"""Measures the chute and the review in high-contrast themes, which a page test can't turn on.

It goes by pictures, since fades, glows and the browser's own choice of colors all count.
"""
import json

from chromium import open_tab

# For each match, the most that it changes any pixel, as a contrast ratio, and the rider whose
# portrait has its color. The pictures are with the matches and without them.
MEASURE = """(async (selector, pictures) => {
  const [shown, hidden] = await Promise.all(pictures.map(async picture => {
    const image = await createImageBitmap(new Blob([Uint8Array.from(atob(picture), c => c.charCodeAt())]))
    const canvas = new OffscreenCanvas(image.width, image.height).getContext('2d', { willReadFrequently: true })
    canvas.drawImage(image, 0, 0)
    return canvas
  }))
  const pixels = (canvas, box) => {
    const { data } = canvas.getImageData(...[box.x, box.y, box.width, box.height].map(n => n * devicePixelRatio))
    return Array.from({ length: data.length / 4 }, (_, at) => [...data.slice(4 * at, 4 * at + 3)])
  }
  const linear = n => n <= 10 ? n / 255 / 12.92 : ((n / 255 + 0.055) / 1.055) ** 2.4
  const light = ([r, g, b]) => 0.2126 * linear(r) + 0.7152 * linear(g) + 0.0722 * linear(b) + 0.05
  return [...document.querySelectorAll(selector.replace('::before', ''))].map(part => {
    const [ink, ground] = [shown, hidden].map(canvas => pixels(canvas, part.getBoundingClientRect()))
    const ratios = ink.map((pixel, at) => light(pixel) / light(ground[at]))
    const colors = new Set(ink.map(pixel => `rgb(${pixel.join(', ')})`))
    const cards = [...document.querySelectorAll('.queue li')]
    return {
      html: part.outerHTML,
      text: part.textContent.trim(),
      contrast: ratios.reduce((most, ratio) => Math.max(most, ratio, 1 / ratio), 1),
      riders: cards.filter(card => colors.has(getComputedStyle(card.querySelector('.portrait')).backgroundColor))
        .map(card => card.className.match(/rider-\\w+/)[0]),
    }
  })
})"""


def expect_plain(tab, selector, least_contrast):
    tab.wait_for(f"document.querySelector({json.dumps(selector.replace('::before', ''))}) != null")
    pictures = []
    for rule in f"{selector} {{ visibility: hidden }}", "":
        tab.ask(f"document.adoptedStyleSheets = [new CSSStyleSheet]; document.adoptedStyleSheets[0].replaceSync({json.dumps(rule)})")
        pictures.insert(0, tab.call("Page.captureScreenshot")["data"])
    parts = tab.wait_for(f"{MEASURE}({json.dumps(selector)}, {json.dumps(pictures)})")
    for part in parts:
        assert part["contrast"] >= least_contrast, part
    return parts


def open_ride(tab, moves):
    tab.put_save(json.dumps({"ticket": 11, "moves": moves}))
    tab.load(tab.folder, until=".journal li")
    tab.wait_for(f"document.querySelectorAll('.journal li').length == {len(moves)}")

    # Pictures are much quicker without the carousel.
    tab.ask("document.querySelector('.stage').style.visibility = 'hidden'")


def review_step(tab, step):
    tab.wait_for(f"""{{
      const slider = document.querySelector('.review input')
      slider.value = {step}
      slider.dispatchEvent(new Event('input', {{ bubbles: true }}))
    }}""")


# Everyone stays put and takes one, up to ticket 11's last brass.
SCRIPTED_RIDE = (["stay"] * 4 + ["take_one"] * 4) * 7 + ["stay"] * 4 + ["take_one"]


def check_a_peek(tab):
    open_ride(tab, ["peek"])
    words = expect_plain(tab, ".slot:nth-child(-n + 7) text", 4.5)
    assert [word["text"] for word in words] == ["iron", "iron", "brass", "iron", "iron", "iron", "17%"], words
    assert [dot["riders"] for dot in expect_plain(tab, ".slot .dot", 3)] == [["rider-you"]] * 6
    expect_plain(tab, ".legend .dot", 3)

    open_ride(tab, ["peek"] + SCRIPTED_RIDE)
    review_step(tab, 1)
    assert len(expect_plain(tab, ".truth text", 4.5)) == 30
    assert len(expect_plain(tab, ".rider-you .seen", 3)) == 6


# This goes by kinds of element and not by class, so that it covers words and marks that are added.
def check_every_word_and_mark(tab):
    panels = ":is([aria-label='The chute'], .review)"
    words = f"{panels} :is(text, h2, p, small, span)"
    marks = f"{panels} :is(i, rect:not(.well, [height='0']))"
    riders = {"rider-you", "rider-mabel", "rider-otto", "rider-vesper"}

    # Each scene ends on your pass, so it holds still.
    for side, passes in ("ahead", 3), ("behind", 0):
        everyone_peeks_and_swaps = ["peek", {"swap": side}] * 4
        open_ride(tab, everyone_peeks_and_swaps + ["let_go"] * passes)
        expect_plain(tab, words, 4.5)
        expect_plain(tab, ".tell", 4.5)
        expect_plain(tab, marks, 3)
        expect_plain(tab, ".journal li::before", 3)
        for owned in ".slot .dot", ".slot .tell":
            found = expect_plain(tab, owned, 3)
            assert all(len(mark["riders"]) == 1 and mark["riders"][0] in mark["html"] for mark in found), found
            assert {mark["riders"][0] for mark in found} == riders, found

    # By then some rings have gone.
    open_ride(tab, everyone_peeks_and_swaps + SCRIPTED_RIDE[4:])
    for step in 8, 30:
        review_step(tab, step)
        expect_plain(tab, words, 4.5)
        expect_plain(tab, marks, 3)


with open_tab() as tab:
    tab.call("Emulation.setDeviceMetricsOverride", width=1280, height=900, deviceScaleFactor=2, mobile=False)
    tab.follow_link("?ticket=11")
    for theme in "light", "dark":
        print(theme)
        media = {"forced-colors": "active", "prefers-color-scheme": theme, "prefers-reduced-motion": "reduce"}
        tab.call("Emulation.setEmulatedMedia", features=[{"name": name, "value": media[name]} for name in media])
        check_every_word_and_mark(tab)
        check_a_peek(tab)
