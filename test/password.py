#!/usr/bin/env python3
"""Opens the built site with a name and a password in its address, which a page test can't give."""
from chromium import RIDE_KEY, open_tab


def check_a_ticket(tab):
    secret = tab.folder.replace("//", "//ann:pw@")
    tab.load(secret + "?ticket=3")
    tab.click("Peek")
    tab.reload()
    assert tab.ask("document.querySelector('.journal li span').innerText") == "You peeked at rings 1–6."
    assert tab.ask("document.querySelector('dialog') == null")
    tab.click("New ride")
    assert tab.copy_link() == "Link copied."
    assert tab.wait_for("navigator.clipboard.readText()") == tab.folder + "?ticket=3"
    tab.ask("localStorage.clear()")
    tab.load(secret)


# What you'd notice of opening an address, reloading, moving, reloading again and copying the link.
def what_is_seen_at(tab, address, save):
    tab.ask("localStorage.clear()")
    tab.put_save(save)

    # Going to a fragment of the present address wouldn't load the page.
    tab.load(tab.folder + "?away")
    seen = []
    for step in lambda: tab.load(address), tab.reload, lambda: tab.click("Peek"), tab.reload:
        step()
        seen.append(tab.wait_for(f"""new Promise(requestAnimationFrame).then(() =>
          [location.href, localStorage['{RIDE_KEY}'], document.body.innerText])"""))
    tab.click("New ride")
    tab.copy_link()
    return seen + [tab.wait_for("navigator.clipboard.readText()")]


def check_every_address(tab):
    for rest in "", "?ticket=3", "?evening=11&from=mail#top", "?ticket=0", "index.html?from=mail#top":
        for save in '{"ticket":5}', '{"ticket":5,"moves":["peek"]}':
            usual = what_is_seen_at(tab, tab.folder + rest, save)
            for secret in "ann:pw@", "ann@", "a%40b:p%2F%3F@":
                address = tab.folder.replace("//", "//" + secret) + rest
                seen = what_is_seen_at(tab, address, save)
                assert seen == usual, (address, seen, usual)


with open_tab() as tab:
    for name in "clipboard-read", "clipboard-write":
        tab.call("Browser.setPermission", permission={"name": name}, setting="granted")
    check_a_ticket(tab)
    check_every_address(tab)
