#!/usr/bin/env python3
"""Opens the built site with a name and a password in its address, which a page test can't give."""
from chromium import open_tab


def load(tab, address):
    tab.call("Page.navigate", url=address)
    tab.wait_for("document.querySelector('.controls.ready') != null")


def reload(tab):
    tab.ask("window.is_stale = true")
    tab.call("Page.reload")
    tab.wait_for("!window.is_stale && document.querySelector('.controls.ready') != null")


def check_a_ticket(tab):
    secret = tab.folder.replace("//", "//ann:pw@")
    load(tab, secret + "?ticket=3")
    tab.click("Peek")
    reload(tab)
    assert tab.ask("document.querySelector('.journal li span').innerText") == "You peeked at rings 1–6."
    assert tab.ask("document.querySelector('dialog') == null")
    tab.click("New ride")
    assert tab.copy_link() == "Link copied."
    assert tab.wait_for("navigator.clipboard.readText()") == tab.folder + "?ticket=3"
    tab.ask("localStorage.clear()")
    load(tab, secret)


# What you'd notice of opening an address, reloading, moving, reloading again and copying the link.
def visit(tab, address, save):
    tab.ask(f"localStorage.clear(); localStorage['brass-ring-ride'] = '{save}'")

    # Going to a fragment of the present address wouldn't load the page.
    load(tab, tab.folder + "?away")
    seen = []
    for step in lambda: load(tab, address), lambda: reload(tab), lambda: tab.click("Peek"), lambda: reload(tab):
        step()
        seen.append(tab.wait_for("""new Promise(requestAnimationFrame).then(() =>
          [location.href, localStorage['brass-ring-ride'], document.body.innerText])"""))
    tab.click("New ride")
    tab.copy_link()
    return seen + [tab.wait_for("navigator.clipboard.readText()")]


def check_every_address(tab):
    for rest in "", "?ticket=3", "?evening=11&from=mail#top", "?ticket=0", "index.html?from=mail#top":
        for save in '{"ticket":5}', '{"ticket":5,"moves":["peek"]}':
            usual = visit(tab, tab.folder + rest, save)
            for secret in "ann:pw@", "ann@", "a%40b:p%2F%3F@":
                address = tab.folder.replace("//", "//" + secret) + rest
                seen = visit(tab, address, save)
                assert seen == usual, (address, seen, usual)


with open_tab() as tab:
    for name in "clipboard-read", "clipboard-write":
        tab.call("Browser.setPermission", permission={"name": name}, setting="granted")
    check_a_ticket(tab)
    check_every_address(tab)
