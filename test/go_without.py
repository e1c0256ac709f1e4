#!/usr/bin/env python3
"""Chooses "Play without sound" on the built page, and then lets the sound come."""
import contextlib
import sys

sys.dont_write_bytecode = True
from support.chromium import run, wait_until
from support.listener import listening, peak, stalling

# Notes when the first click comes, and when the offer first shows.
TIME_THE_OFFER = """{
    window.times = {}
    addEventListener("pointerdown", () => times.asked ??= performance.now(), true)
    new MutationObserver(() => {
        if (document.querySelector(".do-without")) times.offered ??= performance.now()
    }).observe(document.body, { childList: true, subtree: true })
}"""


def play_without_sound(page):
    page.tab.value_of(TIME_THE_OFFER)
    page.tab.click("Press the springs")
    page.wait_until_it_says("Play without sound")
    assert page.tab.value_of("times.offered - times.asked") > 2990
    assert page.says("The sound is still loading") or page.says("Tap to start")

    page.tab.click("Play without sound")
    page.wait_until_it_says("silent")
    assert page.stays_put(0.5) and page.tally() == (0, 0), "the first press was saved up"
    assert page.tab.count(".signs button") == 0 and not page.says("loading")
    page.tab.click("Press the springs")
    wait_until("it bounced", lambda: page.tally()[0] > 50)


def the_truck_can_be_played_in_silence_until_the_synthesizer_loads(chromium):
    with contextlib.ExitStack() as visit:
        with stalling(chromium, lambda path: "audio" in path):
            page = visit.enter_context(listening(chromium, "/"))
            play_without_sound(page)
            page.wait_until_still()
            unheard, sounded = page.tally()
            assert sounded == 0 and page.says("silent")

        page.start_sound()
        wait_until("the notice went", lambda: not page.says("silent"))
        assert peak(page.samples(0, page.now() / page.rate + 0.5)) == 0
        assert page.tally() == (unheard, 0)

        page.tab.click("Press the springs")
        wait_until("it rang", lambda: page.tally()[1] > 50)
        wait_until("all the new ones were sounded", lambda: page.unsounded() == unheard)


def sound_that_comes_in_mid_drive_brings_the_usual_rule_back(chromium):
    with listening(chromium, "/") as page:
        page.wait_until_connected()
        page.hold_sound()
        play_without_sound(page)
        page.tab.press("d")
        unheard, _ = page.tally()
        page.allow_sound()
        page.tab.press("x")
        wait_until("it rang", lambda: page.tally()[1] > 50)
        assert page.unsounded() >= unheard and not page.says("silent")

        page.interrupt()
        assert page.stays_put(0.5) and page.says("Tap to start")
        assert not page.says("Play without sound")


run(
    the_truck_can_be_played_in_silence_until_the_synthesizer_loads,
    sound_that_comes_in_mid_drive_brings_the_usual_rule_back,
)
