#!/usr/bin/env python3
"""Has the browser stop the built page's sound, as a phone does for a call. No page test can."""
import os
import sys

sys.dont_write_bytecode = True
from support.chromium import visiting, wait_until
from support.listener import listening


def a_drive_waits_out_a_call_and_every_collision_is_sounded(chromium):
    with listening(chromium, "/") as page:
        page.wait_until_connected()
        page.tab.click("Dirt track")
        page.tab.click("Drive over the ruts")
        wait_until("it rang", lambda: page.tally()[1] > 100)
        page.interrupt()
        assert page.stays_put(5), "the truck drove on with no sound"

        before, _ = page.tally()
        page.tab.tap_at(*page.tab.place_in_picture(0, 500))
        wait_until("it drove on", lambda: page.tally()[1] > before + 100)
        page.tab.click("Drive over the ruts")
        page.wait_until_still()
        assert page.unsounded() == 0, page.tally()


with visiting(os.environ["SITE"]) as chromium:
    for check in [
        a_drive_waits_out_a_call_and_every_collision_is_sounded,
    ]:
        check(chromium)
        print("passed:", check.__name__.replace("_", " "), flush=True)
