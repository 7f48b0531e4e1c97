#!/usr/bin/env python3
"""Looks for Ann's form in all that Chromium keeps for the site, after each way of handing it to Cy.

A scene can't, since it only sees the storage of whoever is signed in.
"""
import os
from pathlib import Path

import chromium
from built_server import LEAD, PASSWORD, URL, accept_invitation, invite, send_form, signed_in, with_server
from chromium import Tab

NOTE = "I also sign for Bo"

EVERYTHING_STORED = """(async () => {
    const found = [{ ...localStorage }, { ...sessionStorage }, document.cookie, window.name, history.state]
    const result = request => new Promise(done => request.onsuccess = () => done(request.result))
    for (const { name } of await indexedDB.databases()) {
        const database = await result(indexedDB.open(name))
        for (const table of database.objectStoreNames) {
            const rows = () => database.transaction(table).objectStore(table)
            found.push(await result(rows().getAllKeys()), await result(rows().getAll()))
        }
        database.close()
    }
    for (const name of await caches.keys()) {
        for (const reply of await (await caches.open(name)).matchAll()) found.push(await reply.text())
    }
    return JSON.stringify([found, navigation.entries().map(it => [it.url, it.getState()])])
})()"""

# The ticks and the text in the page's fields, and its words, whether or not they're hidden.
EVERYTHING_DRAWN = """document.readyState === "complete" && JSON.stringify([
    [...document.querySelectorAll(":checked, textarea, [role=combobox]")].map(it => it.value),
    [...document.querySelectorAll("header, main, dialog, [role=alert]")].map(it => it.textContent),
])"""


def wait_for_text(tab, text):
    tab.until(f"document.body.innerText.includes({text!r})")


def sign_in(tab, name):
    tab.type("Email", f"{name.lower()}@example.com")
    tab.type("Password", PASSWORD)
    tab.click("Sign in")
    tab.until(f"document.querySelector('header').innerText.includes({name!r})")


def sign_out(tab):
    tab.click("Your account")
    tab.click("Sign out")
    wait_for_text(tab, "Forgot your password?")


def end_session(tab):
    tab.call("Network.clearBrowserCookies")


# Each way of leaving is given the tab that has Ann's form, and returns the tabs that stay open.
def signs_out(tab):
    sign_out(tab)
    return [tab]


def signs_out_on_another_screen(tab):
    tab.click("Your account")
    tab.click("Change password")
    wait_for_text(tab, "Current password")
    return signs_out(tab)


def enters_another_address_and_signs_out(tab):
    tab.call("Page.navigate", url=f"{URL}/account")
    wait_for_text(tab, "Current password")
    return signs_out(tab)


def signs_out_in_another_tab(tab):
    other = Tab(tab.browser, f"{URL}/account")
    sign_out(other)
    wait_for_text(tab, "Forgot your password?")
    return [other, tab]


def closes_the_tab_and_then_signs_out(tab):
    other = Tab(tab.browser, f"{URL}/account")
    tab.close()
    return signs_out(other)


def leaves_the_tab_open(tab):
    end_session(tab)
    tab.click("Send my form")
    wait_for_text(tab, "Your session has ended.")
    return [tab]


def only_closes_the_tab(tab):
    other = Tab(tab.browser, "about:blank")
    tab.close()
    end_session(other)
    other.call("Page.navigate", url=URL)
    return [other]


SIGNING_OUT = [
    signs_out,
    signs_out_on_another_screen,
    enters_another_address_and_signs_out,
    signs_out_in_another_tab,
    closes_the_tab_and_then_signs_out,
]
LETTING_THE_SESSION_END = [leaves_the_tab_open, only_closes_the_tab]


def edit_every_part(tab):
    tab.click("Post payments")
    tab.type("Main stand-in", "Lead auditor")
    tab.type("Note", f"{NOTE}.")
    tab.click("Hand some duties to someone else")
    tab.click("Hand Assess tax to someone else")
    tab.type("Stand-in for Assess tax", "Bo")
    tab.click("Note")


def traces(tabs, secrets):
    found = "".join(tab.until(EVERYTHING_STORED) + tab.until(EVERYTHING_DRAWN) for tab in tabs)
    return [meaning for secret, meaning in secrets.items() if secret in found]


def traces_by_going_back(tab, secrets):
    """The browser fills a page's fields in again by itself, which shows until the script has come."""
    tab.call("Network.enable")
    tab.call("Network.setBlockedURLs", urls=["*.js"])
    found = []
    while tab.until("[navigation.canGoBack]")[0]:
        later = tab.until("history.back(), navigation.currentEntry.key")
        tab.until(f"navigation.currentEntry.key !== {later!r}")
        found += traces([tab], secrets)
    return found


def hand_over(leave, secrets):
    """Gives what Cy can find."""
    with chromium.new_browser() as browser:
        tab = Tab(browser, f"{URL}/my-form")
        sign_in(tab, "Ann")
        edit_every_part(tab)

        # Until she leaves it's there, so this is looking in the right places.
        tab.until(f"{EVERYTHING_STORED}.then(it => {list(secrets)}.every(secret => it.includes(secret)))")

        tabs = leave(tab)
        found = traces(tabs, secrets) if leave in SIGNING_OUT else []
        sign_in(tabs[0], "Cy")
        found += traces(tabs, secrets)
        return sorted(set(found + [trace for tab in tabs for trace in traces_by_going_back(tab, secrets)]))


def set_up_office():
    """Gives each text that would say something of Ann's form, and what it would say."""
    auditor = signed_in(LEAD)
    auditor.call("standard_list/load")
    for name in ["Ann", "Bo", "Cy"]:
        email = f"{name.lower()}@example.com"
        invite(auditor, name, email)
        accept_invitation(email)

    duties = {it["wording"]["name"]: it["id"] for it in auditor.call("duties/list")}
    people = {it["profile"]["name"]: it["id"] for it in auditor.call("people/list")}
    send_form("ann@example.com", duties=[duties["Assess tax"]], note=NOTE)
    return {
        NOTE: "her note",
        duties["Assess tax"]: "a tick that she sent",
        duties["Post payments"]: "a tick that she didn't send",
        people["Lead auditor"]: "her main stand-in",
        people["Bo"]: "whom she handed a duty",
    }


def check_every_way():
    secrets = set_up_office()
    left = {way.__name__: hand_over(way, secrets) for way in SIGNING_OUT + LETTING_THE_SESSION_END}
    assert not any(left.values()), left


if chromium.PROGRAM:
    with_server(check_every_way)
else:
    Path(os.environ["SKIP_FILE"]).write_text("Chromium isn't installed.")
