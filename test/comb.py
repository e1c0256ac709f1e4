#!/usr/bin/env python3
"""Tangles the built page's fringe and combs it out, and listens to the end."""
import sys

sys.dont_write_bytecode = True
from support.chromium import run, wait_until
from support.listener import listening, peak


def a_combed_fringe_hangs_straight_and_ends_in_silence(chromium):
    with listening(chromium, "/") as page:
        page.start_sound()

        # The frames come as they will, and so a brush doesn't always leave a tangle.
        while not page.hooks_held_aside():
            before, _ = page.tally()
            assert before < 20_000, "no brush left a tangle"
            page.tab.click("Brush the fringe")
            wait_until("it rang", lambda: page.tally()[0] > before)
            page.wait_until_still()

        assert not page.says("No tangles")
        page.tab.click("Comb out")
        page.wait_until_it_says("No tangles")
        page.wait_until_still()
        assert page.hooks_held_aside() == [] and page.says("No tangles")
        wait_until("it fell silent", lambda: peak(page.samples(page.now(), 1)) == 0)
        assert page.unsounded() == 0, page.tally()


run(a_combed_fringe_hangs_straight_and_ends_in_silence)
