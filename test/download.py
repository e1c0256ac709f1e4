#!/usr/bin/env python3
"""Opens the built page while the download of its synthesizer fails."""
import contextlib
import math
import os
import sys

sys.dont_write_bytecode = True
from support.chromium import visiting, wait_until
from support.listener import listening

FAILED = ["The sound couldn't be loaded", "Try again", "Play without sound"]
SILENT = ["The truck is silent, as its sound couldn't be loaded", "Try again"]


def busy(request):
    request.send_error(503)


@contextlib.contextmanager
def failing(chromium, fault, times=math.inf):
    """Answers the first requests for the synthesizer with `fault`, and lists all that come."""
    requests = []

    def before_reply(path):
        if "audio" in path:
            requests.append(path)
            return len(requests) <= times and fault

    with chromium.network(before_reply):
        yield requests


def wait_for_signs(page, signs):
    wait_until(f"the signs were {signs}", lambda: page.tab.signs() == signs)


def one_failed_download_is_put_right_by_trying_again(chromium):
    with failing(chromium, busy, times=1), listening(chromium, "/", is_phone=True) as page:
        page.tab.tap("Press the springs")
        wait_for_signs(page, FAILED)
        assert not page.says("browser") and not page.says("https")
        assert page.stays_put(1) and page.tally() == (0, 0)

        page.tab.tap("Try again")
        page.wait_until_connected()
        wait_for_signs(page, [])
        assert page.stays_put(0.5) and page.tally() == (0, 0), "the first press was saved up"
        page.tab.tap("Press the springs")
        page.onset()
        page.wait_until_still()
        assert page.tally()[0] > 50 and page.unsounded() == 0, page.tally()


def a_download_that_always_fails_leaves_a_truck_that_says_it_is_silent(chromium):
    with failing(chromium, busy) as requests, listening(chromium, "/") as page:
        wait_for_signs(page, FAILED)
        page.tab.click("Try again")
        wait_until("it asked again", lambda: len(requests) == 2)
        wait_for_signs(page, FAILED)
        assert page.stays_put(0.5) and page.tally() == (0, 0)

        page.tab.click("Play without sound")
        wait_for_signs(page, SILENT)
        page.tab.click("Press the springs")
        wait_until("it bounced", lambda: page.tally()[0] > 50)
        assert page.tally()[1] == 0 and page.tab.signs() == SILENT


with visiting(os.environ["SITE"]) as chromium:
    for check in [
        one_failed_download_is_put_right_by_trying_again,
        a_download_that_always_fails_leaves_a_truck_that_says_it_is_silent,
    ]:
        check(chromium)
        print("passed:", check.__name__.replace("_", " "), flush=True)
