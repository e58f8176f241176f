#!/usr/bin/env python3
"""Copies a link from the built site in Chromium, on a small phone.

A page test can't serve the site from a folder, or have the browser refuse to copy.
"""
from chromium import Site, open_tab

with open_tab() as tab:
    tab.resize(320, 600)
    tab.follow_link("?ticket=3&from=mail")
    tab.click("Peek")
    tab.click("New ride")
    assert tab.copy_link() == "Link copied."
    tab.call("Browser.setPermission", permission={"name": "clipboard-read"}, setting="granted")
    assert tab.wait_for("navigator.clipboard.readText()") == tab.folder + "?ticket=3"

    # This link has to wait at the booth, which is then at its fullest.
    Site.may_copy = False
    tab.follow_link("?evening=3")
    words = tab.copy_link()
    assert words.endswith(f"\n{tab.folder}?ticket=3") and "Link copied." not in words, words
    tab.wait_for("""{
      const booth = document.querySelector('dialog'), box = booth.getBoundingClientRect()
      booth.scrollWidth <= booth.clientWidth && box.left >= 0 && box.right <= 320 && box.top >= 0 && box.bottom <= 600
    }""")
