#!/usr/bin/env python3
"""Changes a friend's fringe in a browser whose storage has no room to set the visitor's aside.

Saving one fringe over another takes no more room. A page test's full storage refuses that too.
"""
import os
import sys

sys.dont_write_bytecode = True
from support.chromium import visiting, wait_until

FRIENDS = "/?fringe=bs8" + "---" * 22

FILL_STORAGE = """
    for (let size = 1 << 23; size > 0; size >>= 1) {
        try { localStorage.filler = (localStorage.filler ?? "") + "x".repeat(size) } catch {}
    }
"""


def decorate(tab, path, buttons):
    """Each of the buttons has to change the fringe."""
    tab.visit(path)
    tab.click("Decorate")
    for button in buttons:
        before = tab.hung_pieces()
        tab.click(button)
        wait_until(f"{button} changed the fringe", lambda: tab.hung_pieces() != before)


def a_link_costs_nobody_their_fringe_when_it_cannot_be_set_aside(chromium):
    for changes in [["Hang on hook 12"], ["Anklet bells", "Remove all", "Undo", "Redo"]]:
        with chromium.tab("/", "") as tab:
            decorate(tab, "/", ["Remove all", "Hang on hook 12"])
            tab.value_of(FILL_STORAGE)
            decorate(tab, FRIENDS, changes)
            assert tab.value_of("localStorage['set-aside']") is None, "there was room after all"

            tab.visit("/")
            assert tab.hung_pieces() == ["52 mm leaf"], tab.hung_pieces()

            # So it wasn't just that storage refused everything.
            decorate(tab, "/", ["Remove all"])
            tab.visit("/")
            assert tab.hung_pieces() == []


with visiting(os.environ["SITE"]) as chromium:
    a_link_costs_nobody_their_fringe_when_it_cannot_be_set_aside(chromium)
    print("passed: a link costs nobody their fringe when it cannot be set aside")
