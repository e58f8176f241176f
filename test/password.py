#!/usr/bin/env python3
"""Opens the built site with a name and a password in its address, which a page test can't give."""
from chromium import open_tab


def load(tab, address):
    tab.call("Page.navigate", url=address)
    tab.wait_for("document.querySelector('.controls.ready') != null")


def reload(tab):
    tab.ask("window.is_stale = true")
    tab.call("Page.reload")
    tab.wait_for("!window.is_stale && document.querySelector('.controls.ready') != null")


def check_a_ticket(tab):
    secret = tab.folder.replace("//", "//ann:pw@")
    load(tab, secret + "?ticket=3")
    tab.click("Peek")
    reload(tab)
    assert tab.ask("document.querySelector('.journal li span').innerText") == "You peeked at rings 1–6."
    assert tab.ask("document.querySelector('dialog') == null")
    tab.click("New ride")
    assert tab.copy_link() == "Link copied."
    assert tab.wait_for("navigator.clipboard.readText()") == tab.folder + "?ticket=3"
    tab.ask("localStorage.clear()")
    load(tab, secret)


with open_tab() as tab:
    for name in "clipboard-read", "clipboard-write":
        tab.call("Browser.setPermission", permission={"name": name}, setting="granted")
    check_a_ticket(tab)
