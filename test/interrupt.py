#!/usr/bin/env python3
"""Has the browser stop the built page's sound, as a phone does for a call. No page test can."""
import random
import sys
import time

sys.dont_write_bytecode = True
from support.chromium import run, wait_until
from support.listener import TRUCK_BODY, TRUCK_SHIFT, listening

# How far across the picture the truck's body next moves, in percent. It weaves by 6 each way.
MEASURE_NEXT_STEP = f"""{{
    const across = () => {TRUCK_SHIFT}[0]
    const from = across()
    new MutationObserver(() => window.next_step ??= Math.abs(across() - from))
        .observe({TRUCK_BODY}, {{ attributes: true }})
}}"""


def a_drive_waits_out_a_call_and_every_collision_is_sounded(chromium):
    with listening(chromium, "/") as page:
        page.wait_until_connected()
        page.tab.click("Dirt track")
        page.tab.click("Drive over the ruts")
        wait_until("it rang", lambda: page.tally()[1] > 100)
        page.interrupt()
        assert page.stays_put(5), "the truck drove on with no sound"
        assert page.says("Tap to start")
        assert page.tab.count(".grit.driving") == 0, "the road still went by"

        before, _ = page.tally()
        page.tab.value_of(MEASURE_NEXT_STEP)
        page.tab.tap_at(*page.tab.place_in_picture(0, 500))
        wait_until("it drove on", lambda: page.tally()[1] > before + 100)
        assert page.tab.value_of("next_step") < 1, "the truck jumped"
        assert not page.says("Tap to start")
        page.tab.click("Drive over the ruts")
        page.wait_until_still()
        assert page.unsounded() == 0, page.tally()


# The sound stops just as a batch of collisions is sent to the synthesizer, which never answers.
STOP_IN_MID_BATCH = """{
    const post = MessagePort.prototype.postMessage
    MessagePort.prototype.postMessage = () => {
        MessagePort.prototype.postMessage = post
        heard.context.suspend()
    }
}"""


def whenever_the_sound_stops_nothing_moves_and_no_collision_is_lost(chromium):
    """The truck is handled at random, both before each call and during it."""
    with listening(chromium, "/") as page:
        tab, dice = page.tab, random.Random(11)
        deeds = [
            lambda: tab.press("s"),
            lambda: tab.press("b"),
            lambda: tab.drag((0, 500), (dice.randint(-250, 250), 540)),
            lambda: tab.drag((-400, 720), (400, 720)),
            lambda: tab.click(dice.choice(["Highway", "Dirt track"])),
            lambda: tab.click("Comb out"),
        ]
        page.start_sound()
        tab.press("d")
        for call, (earlier, meanwhile) in enumerate(zip(dice.sample(deeds, 6), deeds)):
            earlier()
            time.sleep(dice.uniform(0, 0.3))
            page.hold_sound()
            tab.value_of(STOP_IN_MID_BATCH if call % 2 else "void heard.context.suspend()")
            page.wait_until_stopped()
            before = page.drawn(), page.tally()[0]
            meanwhile()
            assert page.stays_put(0.3) and (page.drawn(), page.tally()[0]) == before, call

            page.allow_sound()
            tab.press("x")
            wait_until("it rang again", lambda: page.tally()[1] > before[1])

        tab.press("d")
        page.wait_until_still()
        assert page.unsounded() == 0, page.tally()


run(
    a_drive_waits_out_a_call_and_every_collision_is_sounded,
    whenever_the_sound_stops_nothing_moves_and_no_collision_is_lost,
)
