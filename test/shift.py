#!/usr/bin/env python3
"""Listens to the built page's fringe as it's moved higher and lower."""
import sys

sys.dont_write_bytecode = True
from support.chromium import run
from support.listener import listening


def higher_and_lower_are_heard_at_the_raags_next_notes(chromium):
    # A disk at A5 and a bell at A6 are on hooks 12 and 13, which are swung toward each other.
    pair = "/?fringe=bhupali." + "---" * 11 + "dp6bn6" + "---" * 10
    notes = {"Lower": [740, 1480], "neither": [880, 1760], "Higher": [988, 1976]}
    for button in ["Higher", "Lower"]:
        with listening(chromium, pair) as page:
            page.start_sound()
            page.tab.click("Decorate")
            page.tab.click(button)
            samples = page.samples(page.onset(), 0.3)
            for name, pitches in notes.items():
                for hertz in pitches:
                    amplitude = page.amplitude_at(samples, hertz)
                    assert (amplitude > 0.001) == (name == button), (button, hertz, amplitude)
            page.wait_until_still()
            assert page.unsounded() == 0


def a_storm_of_higher_and_lower_in_a_drive_loses_no_piece_and_no_sound(chromium):
    with listening(chromium, "/") as page:
        page.start_sound()
        page.tab.click("Decorate")
        garland = page.tab.hung_pieces()
        page.tab.press("d")
        for button in ["Higher", "Lower"] * 110:
            page.tab.click(button)
        page.tab.press("d")
        page.wait_until_still()
        assert page.tab.hung_pieces() == garland
        assert page.unsounded() == 0 and page.tally()[0] > 0, page.tally()


run(
    higher_and_lower_are_heard_at_the_raags_next_notes,
    a_storm_of_higher_and_lower_in_a_drive_loses_no_piece_and_no_sound,
)
