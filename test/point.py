#!/usr/bin/env python3
"""Works the built page with a mouse whose release, or whose last move, is never reported.

A browser's own menu swallows the release like that, and so does another window that takes the
focus. Page tests have no step for any of those.
"""
import contextlib
import sys

sys.dont_write_bytecode = True
from support.chromium import run, wait_until
from support.listener import hook_x, listening

BARE = "/?fringe=" + "---" * 23


@contextlib.contextmanager
def opened(chromium, panel):
    with listening(chromium, BARE) as page:
        page.wait_until_connected()
        page.tab.value_of(f"[...document.querySelectorAll('[role=tab]')][{panel}].click()")
        yield page


def press_and_lose_the_release(tab, x, y, has_taken_hold):
    tab.mouse("mousePressed", x, y, button="left", buttons=1, clickCount=1)
    tab.mouse("mouseMoved", x + 2, y, button="left", buttons=1)
    wait_until("the press took hold", has_taken_hold)
    tab.mouse("mousePressed", x + 2, y, button="right", buttons=3, clickCount=1)
    tab.mouse("mouseMoved", x + 180, y, buttons=0)


def a_mouse_with_no_button_down_hangs_nothing(chromium):
    with opened(chromium, panel=1) as page:
        tab = page.tab
        press_and_lose_the_release(tab, hook_x(0), 700, lambda: tab.count(".hung .pendant") == 2)
        wait_until("the mark followed", lambda: tab.count('.ghost-hook[data-hook="6"]'))
        assert tab.count(".hung .pendant") == 2, "pieces were hung with no button down"


def a_mouse_with_no_button_down_brushes_nothing(chromium):
    with opened(chromium, panel=0) as page:
        tab = page.tab
        press_and_lose_the_release(tab, hook_x(0), 700, lambda: tab.count(".finger"))
        wait_until("the finger left the fringe", lambda: not tab.count(".finger"))


def a_mouse_with_no_button_down_lets_go_of_the_truck(chromium):
    for panel in [0, 1]:
        with opened(chromium, panel) as page:
            press_and_lose_the_release(page.tab, -180, 400, page.is_truck_pressed)
            wait_until("the truck sprang back", lambda: page.truck_shift()[1] < 1.5)


def the_truck_is_let_go_when_the_window_loses_the_focus(chromium):
    with listening(chromium, "/") as page:
        tab = page.tab
        tab.become_laptop()
        page.start_sound()
        tab.mouse("mousePressed", 0, 400, button="left", buttons=1, clickCount=1)
        wait_until("it had sunk", page.is_truck_pressed)
        tab.lose_focus()
        tab.mouse("mouseMoved", 200, 400, button="left", buttons=1)
        page.wait_until_still()
        assert page.truck_shift() == [0, 0], page.truck_shift()


def a_drag_hangs_no_more_once_the_window_has_lost_the_focus(chromium):
    with listening(chromium, "/") as page:
        tab = page.tab
        tab.become_laptop()
        tab.click("Decorate")
        tab.click("Remove all")
        tab.value_of("document.querySelector('[role=switch]').click()")
        tab.mouse("mousePressed", hook_x(0), 720, button="left", buttons=1, clickCount=1)
        tab.mouse("mouseMoved", hook_x(2), 720, button="left", buttons=1)
        wait_until("three were hung", lambda: len(tab.hung_pieces()) == 3)
        tab.lose_focus()
        tab.mouse("mouseMoved", hook_x(7), 720, button="left", buttons=1)
        tab.mouse("mouseReleased", hook_x(7), 720, button="left", clickCount=1)
        page.wait_until_it_says("8 of 23")
        saved = tab.value_of("JSON.parse(localStorage.fringe)")
        assert saved == "bhupali." + "ln7" * 3 + "---" * 20, saved
        assert len(tab.hung_pieces()) == 3

        tab.click("Undo")
        wait_until("the bumper was bare", lambda: tab.hung_pieces() == [])


def a_swipe_goes_on_to_where_the_mouse_is_let_go(chromium):
    """No move is reported for the last part of its way."""
    with listening(chromium, "/?fringe=" + "---" * 15 + "bs7" * 8) as page:
        page.start_sound()
        page.tab.mouse("mousePressed", -420, 720, button="left", buttons=1, clickCount=1)
        page.tab.mouse("mouseMoved", 0, 720, button="left", buttons=1)
        page.tab.mouse("mouseReleased", 420, 720, button="left", clickCount=1)
        wait_until("the bells rang", lambda: page.tally()[1] > 0)


run(
    a_mouse_with_no_button_down_hangs_nothing,
    a_mouse_with_no_button_down_brushes_nothing,
    a_mouse_with_no_button_down_lets_go_of_the_truck,
    the_truck_is_let_go_when_the_window_loses_the_focus,
    a_drag_hangs_no_more_once_the_window_has_lost_the_focus,
    a_swipe_goes_on_to_where_the_mouse_is_let_go,
)
