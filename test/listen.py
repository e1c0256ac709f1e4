#!/usr/bin/env python3
"""Listens to the built page in Chromium, since page tests don't run the audio thread.

Each wait is for something that the page does, or for a count of samples, and never for the clock.
So a slow machine only makes this take longer.
"""
import contextlib
import math
import sys

sys.dont_write_bytecode = True
from support.chromium import run, wait_until
from support.listener import TRIO, Listener, listening, peak, stalling


def a_flick_rings_the_two_that_touch_and_ends_in_silence(chromium):
    with listening(chromium, TRIO) as page:
        page.start_sound()
        assert peak(page.samples(0, 0.5)) == 0, "a still fringe made a sound"

        page.flick_disk()
        left, right = (page.samples(page.onset(), 0.5, ear) for ear in ["left", "right"])
        disk, bell, leaf = (page.amplitude_at(left, hertz) for hertz in [880, 1568, 1319])
        assert disk > 0.002 and bell > 0.002 and leaf < 0.0002, (disk, bell, leaf)
        assert peak(left) > 1.5 * peak(right) > 0, (peak(left), peak(right))

        wait_until("it fell silent", lambda: peak(page.samples(page.now(), 1)) == 0)
        recorded, sounded = page.tally()
        assert recorded == sounded > 0, (recorded, sounded)


def mute_silences_a_ringing_fringe_until_it_is_turned_off(chromium):
    with listening(chromium, "/") as page:
        page.start_sound(key="d")
        page.onset()
        page.tab.press("m")

        # The level glides down, and never quite gets to nothing.
        wait_until("it was muted", lambda: peak(page.samples(page.now(), 0.2)) < 1e-6)
        start, (_, before) = page.now(), page.tally()
        wait_until("more were sounded", lambda: page.tally()[1] > before + 50)
        assert peak(page.samples(start, (page.now() - start) / page.rate + 0.2)) < 1e-6

        page.tab.press("m")
        wait_until("it was heard again", lambda: peak(page.samples(page.now(), 0.2)) > 0.02)


def a_page_that_is_muted_before_its_sound_starts_is_silent(chromium):
    with contextlib.ExitStack() as visit:
        with stalling(chromium, lambda path: "audio" in path):
            page = visit.enter_context(listening(chromium, TRIO))
            page.tab.press("m")

        page.start_sound()
        page.flick_disk()
        wait_until("a collision was sounded", lambda: page.tally()[1] > 0)
        assert peak(page.samples(0, page.now() / page.rate + 0.5)) == 0


def half_the_volume_gives_a_quarter_of_the_level(chromium):
    levels = []
    for percent in [100, 50]:
        with listening(chromium, TRIO) as page:
            page.start_sound()
            page.samples(0, 0.5)
            page.set_volume(percent)
            page.samples(page.now(), 0.5)
            page.flick_disk()
            levels.append(peak(page.samples(page.onset(), 0.005)))

    assert math.isclose(levels[1] / levels[0], 0.25, rel_tol=0.01), levels


def ringing_that_a_call_cut_off_stays_cut_off(chromium):
    """However the sound comes back, and however often, only new collisions are heard, and all."""
    with listening(chromium, "/") as page:
        page.start_sound()
        start = 0
        for bring_back in [
            lambda: page.tab.press("x"),
            page.resume,
        ]:
            page.save_elsewhere(TRIO.removeprefix("/?fringe="))
            page.flick_disk()
            assert page.amplitude_at(page.samples(page.onset(start), 0.1), 880) > 0.002

            # With nothing left to collide, any sound from here on is old ringing.
            page.save_elsewhere("---" * 23)
            wait_until("all were sounded", lambda: page.unsounded() == 0)
            assert peak(page.samples(page.now(), 0.01)) > 0, "there was nothing to cut off"
            page.interrupt()
            assert page.stays_put(0.5)

            start = page.now()
            bring_back()
            assert peak(page.samples(start, 0.5)) == 0, "the old ringing came back"
            assert page.unsounded() == 0


def a_page_that_has_loaded_needs_no_network_to_sound_its_first_collisions(chromium):
    for ring in [Listener.flick_disk, lambda page: page.tab.press("b")]:
        with listening(chromium, TRIO) as page:
            page.wait_until_connected()
            with stalling(chromium, lambda path: True):
                ring(page)
                wait_until("the pieces met", lambda: page.tally()[0] > 0)
                wait_until("all were sounded", lambda: page.unsounded() == 0)


def a_page_whose_sound_is_still_loading_says_so(chromium):
    is_loading = "document.querySelector('.hint')?.textContent == 'The sound is still loading'"
    with contextlib.ExitStack() as visit:
        with stalling(chromium, lambda path: "audio" in path):
            page = visit.enter_context(listening(chromium, TRIO))
            page.flick_disk()
            wait_until("it said so", lambda: page.tab.value_of(is_loading))

        wait_until("the hint went", lambda: not page.tab.value_of(is_loading))
        page.flick_disk()
        page.onset()


def a_browser_with_no_sound_says_so_and_the_fringe_still_moves(chromium):
    signs = ["This browser won't let the page make sound. It may need an https address."]
    for breakage in [
        "delete window.AudioContext",
        # A page that isn't served by https has an AudioContext, but no audio thread.
        "delete BaseAudioContext.prototype.audioWorklet",
        "window.AudioContext = function () { throw new DOMException('', 'NotSupportedError') }",
    ]:
        with listening(chromium, TRIO, first_script=breakage) as page:
            page.flick_disk()
            wait_until("it warned", lambda: page.tab.signs() == signs)
            wait_until("the pieces met", lambda: page.tally()[0] > 0)
            assert page.tally()[1] == 0

        with listening(chromium, "/", first_script=breakage, is_phone=True) as page:
            assert page.tab.value_of("matchMedia('(pointer: coarse)').matches")
            wait_until("it warned", lambda: page.tab.signs() == signs)
            page.tab.tap_at(*page.tab.place_of_button("Press the springs"))
            wait_until("it bounced", lambda: page.tally()[0] > 50)
            assert page.tab.signs() == signs and page.tab.count(".signs > *") == 1


run(
    a_flick_rings_the_two_that_touch_and_ends_in_silence,
    mute_silences_a_ringing_fringe_until_it_is_turned_off,
    a_page_that_is_muted_before_its_sound_starts_is_silent,
    half_the_volume_gives_a_quarter_of_the_level,
    ringing_that_a_call_cut_off_stays_cut_off,
    a_page_that_has_loaded_needs_no_network_to_sound_its_first_collisions,
    a_page_whose_sound_is_still_loading_says_so,
    a_browser_with_no_sound_says_so_and_the_fringe_still_moves,
)
