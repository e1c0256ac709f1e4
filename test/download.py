#!/usr/bin/env python3
"""Opens the built page while the download of its synthesizer fails."""
import contextlib
import math
import sys

sys.dont_write_bytecode = True
from support.chromium import run, wait_until
from support.listener import listening, stalling

# A disk that's too far from hook 12 to meet what's hung there.
LONE = "/?fringe=dp6" + "---" * 22

FAILED = ["The sound couldn't be loaded", "Try again", "Play without sound"]
SILENT = ["The truck is silent, as its sound couldn't be loaded", "Try again"]


def busy(request):
    request.send_error(503)


def missing(request):
    request.send_error(404)


def dropped(request):
    request.close_connection = True


def answer(request, kind, body, length):
    request.send_response(200)
    request.send_header("Content-Type", kind)
    request.send_header("Content-Length", str(length))
    request.end_headers()
    request.wfile.write(body)


def cut_short(request):
    answer(request, "text/javascript", b"const half = ", 9000)


def sign_in_page(request):
    """A hotel's network answers like this."""
    answer(request, "text/html", b"<p>Sign in", 10)


@contextlib.contextmanager
def failing(chromium, fault, times=math.inf):
    """Answers the first requests for the synthesizer with `fault`, and lists all that come."""
    requests = []

    def before_reply(path):
        if "audio" in path:
            requests.append(path)
            return len(requests) <= times and fault

    with chromium.network(before_reply):
        yield requests


def wait_for_signs(page, signs):
    wait_until(f"the signs were {signs}", lambda: page.tab.signs() == signs)


def one_failed_download_is_put_right_by_trying_again(chromium):
    with failing(chromium, busy, times=1), listening(chromium, "/", is_phone=True) as page:
        page.tab.tap("Press the springs")
        wait_for_signs(page, FAILED)
        assert not page.says("browser") and not page.says("https")
        assert page.stays_put(1) and page.tally() == (0, 0)

        page.tab.tap("Try again")
        page.wait_until_connected()
        wait_for_signs(page, [])
        assert page.stays_put(0.5) and page.tally() == (0, 0), "the first press was saved up"
        page.tab.tap("Press the springs")
        page.onset()
        page.wait_until_still()
        assert page.tally()[0] > 50 and page.unsounded() == 0, page.tally()


def a_download_that_always_fails_leaves_a_truck_that_says_it_is_silent(chromium):
    with failing(chromium, busy) as requests, listening(chromium, "/") as page:
        wait_for_signs(page, FAILED)
        page.tab.click("Try again")
        wait_until("it asked again", lambda: len(requests) == 2)
        wait_for_signs(page, FAILED)
        assert page.stays_put(0.5) and page.tally() == (0, 0)

        page.tab.click("Play without sound")
        wait_for_signs(page, SILENT)
        page.tab.click("Press the springs")
        wait_until("it bounced", lambda: page.tally()[0] > 50)
        assert page.tally()[1] == 0 and page.tab.signs() == SILENT


def however_it_fails_the_truck_is_never_silent_without_the_reason_and_a_way_back(chromium):
    """Each fault comes twice, and the visitor plays without sound in between, or doesn't."""
    for turn, fault in enumerate([busy, missing, dropped, cut_short, sign_in_page]):
        with contextlib.ExitStack() as visit:
            with failing(chromium, fault) as requests:
                page = visit.enter_context(listening(chromium, LONE, is_phone=turn % 2 == 0))
                wait_for_signs(page, FAILED)
                page.tab.click("Decorate")
                page.tab.click("Hang on hook 12")
                own = page.tab.hung_pieces()
                for key in "sbdhf":
                    page.tab.press(key)
                page.tab.drag((0, 550), (200, 580))
                assert page.stays_put(0.5) and page.tally() == (0, 0), fault

                if turn < 3:
                    page.tab.click("Play without sound")
                    wait_for_signs(page, SILENT)
                    page.tab.press("h")
                    wait_until("it was struck", lambda: page.tally() == (1, 0))

                before = len(requests)
                page.tab.click("Try again")
                wait_until("it asked again", lambda: len(requests) > before)
                wait_for_signs(page, FAILED)
                assert not page.says("browser")

            unheard, sounded = page.tally()
            page.tab.click("Try again")
            page.wait_until_connected()
            wait_for_signs(page, [])
            page.tab.press("h")
            page.onset()
            wait_until("all the new ones were sounded", lambda: page.unsounded() == unheard)
            assert sounded == 0 and page.tab.hung_pieces() == own and len(own) == 2, fault


def a_second_try_that_stalls_is_waited_for_like_any_slow_load(chromium):
    with contextlib.ExitStack() as visit:
        with failing(chromium, busy):
            page = visit.enter_context(listening(chromium, "/"))
            wait_for_signs(page, FAILED)

        with stalling(chromium, lambda path: "audio" in path):
            page.tab.click("Try again")
            page.wait_until_it_says("The sound is still loading")
            wait_for_signs(page, ["Play without sound"])

        wait_for_signs(page, [])
        page.tab.press("s")
        page.onset()


def every_sign_fits_the_smallest_screens(chromium):
    for size in [(320, 480), (568, 320)]:
        with failing(chromium, busy), listening(chromium, "/") as page:
            page.tab.become_phone(*size)
            wait_for_signs(page, FAILED)
            page.tab.tap("Play without sound")
            wait_for_signs(page, SILENT)


run(
    one_failed_download_is_put_right_by_trying_again,
    a_download_that_always_fails_leaves_a_truck_that_says_it_is_silent,
    however_it_fails_the_truck_is_never_silent_without_the_reason_and_a_way_back,
    a_second_try_that_stalls_is_waited_for_like_any_slow_load,
    every_sign_fits_the_smallest_screens,
)
