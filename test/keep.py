#!/usr/bin/env python3
"""Keeps the built page's fringe, with storage that's nearly full, another tab, and no clipboard."""
import sys

sys.dont_write_bytecode = True
from support.chromium import run, wait_until
from support.listener import listening

FRIENDS = "/?fringe=bs8" + "---" * 22

FILL_STORAGE = """
    for (let size = 1 << 23; size > 0; size >>= 1) {
        try { localStorage.filler = (localStorage.filler ?? "") + "x".repeat(size) } catch {}
    }
"""


def decorate(tab, path, buttons):
    """Each of the buttons has to change the fringe."""
    tab.visit(path)
    tab.click("Decorate")
    for button in buttons:
        before = tab.hung_pieces()
        tab.click(button)
        wait_until(f"{button} changed the fringe", lambda: tab.hung_pieces() != before)


def a_link_costs_nobody_their_fringe_when_it_cannot_be_set_aside(chromium):
    """Saving one fringe over another takes no room, though a page test's full storage refuses."""
    for changes in [["Hang on hook 12"], ["Anklet bells", "Remove all", "Undo", "Redo"]]:
        with chromium.tab("/", "") as tab:
            decorate(tab, "/", ["Remove all", "Hang on hook 12"])
            tab.value_of(FILL_STORAGE)
            decorate(tab, FRIENDS, changes)
            assert tab.value_of("localStorage['set-aside']") is None, "there was room after all"

            tab.visit("/")
            assert tab.hung_pieces() == ["52 mm leaf"], tab.hung_pieces()

            # So it wasn't just that storage refused everything.
            decorate(tab, "/", ["Remove all"])
            tab.visit("/")
            assert tab.hung_pieces() == []


def a_fringe_from_another_tab_makes_no_sound_here(chromium):
    with listening(chromium, "/") as page:
        page.start_sound()
        page.save_elsewhere("bs4" * 23)
        page.samples(0, 10)
        assert page.tab.value_of("[...heard.left, ...heard.right].every(sample => sample == 0)")
        assert page.tally() == (0, 0)

        page.tab.click("Decorate")
        page.tab.click("Garland")
        page.onset()


def a_link_that_the_browser_refuses_to_copy_is_not_said_to_be_copied(chromium):
    with listening(chromium, "/") as page:
        page.tab.become_laptop()
        page.tab.deny("clipboard-write")
        page.tab.click("Decorate")
        page.tab.click("Copy link")
        page.wait_until_it_says("This browser wouldn't copy the link.")
        assert not page.says("Copied")


run(
    a_link_costs_nobody_their_fringe_when_it_cannot_be_set_aside,
    a_fringe_from_another_tab_makes_no_sound_here,
    a_link_that_the_browser_refuses_to_copy_is_not_said_to_be_copied,
)
