#!/usr/bin/env python3
"""Opens the built page in a browser whose sound is slow to start, or is held back."""
import sys

sys.dont_write_bytecode = True
from support.chromium import run, wait_until
from support.listener import listening


def whatever_starts_a_slow_sound_does_its_whole_job(chromium):
    """Each is over before the sound has started."""
    for deed in [
        lambda tab: tab.click("Press the springs"),
        lambda tab: tab.tap_at(*tab.place_of_button("Drive over the ruts")),
        lambda tab: tab.press("b"),
        lambda tab: tab.drag((-420, 720), (420, 720)),
    ]:
        with listening(chromium, "/") as page:
            page.wait_until_connected()
            page.delay_sound()
            last_chain = lambda: page.drawn()[-1].split("M")[-1]
            at_rest = last_chain()
            deed(page.tab)
            wait_until("it rang", lambda: page.tally()[1] > 50)
            wait_until("it reached the far end", lambda: last_chain() != at_rest)
            wait_until("all were sounded", lambda: page.unsounded() == 0)


def a_swipe_that_starts_a_slow_sound_brushes_all_that_it_went_through(chromium):
    """It's over before the sound has started, and ends where it began."""
    with listening(chromium, "/?fringe=" + "---" * 15 + "bs7" * 8) as page:
        page.wait_until_connected()
        page.delay_sound()
        page.tab.drag((-420, 720), (420, 720), (-420, 720))
        wait_until("the bells rang", lambda: page.tally()[1] > 0)


def a_mouse_that_is_still_down_when_a_slow_sound_starts_drags_from_where_it_came_down(chromium):
    with listening(chromium, "/") as page:
        page.wait_until_connected()
        page.delay_sound()
        page.tab.mouse("mousePressed", 0, 550, button="left", buttons=1, clickCount=1)
        page.tab.mouse("mouseMoved", 100, 550, button="left", buttons=1)

        # The truck goes a quarter further than the mouse, and a fifth of that shows.
        wait_until("it was dragged", lambda: page.truck_shift()[0] == 2.5)
        page.tab.mouse("mouseMoved", 200, 550, button="left", buttons=1)
        wait_until("it was dragged on", lambda: page.truck_shift()[0] == 5)


def a_second_drag_replaces_a_first_that_is_waiting_for_the_sound(chromium):
    with listening(chromium, "/") as page:
        page.wait_until_connected()
        page.delay_sound(milliseconds=2000)
        page.tab.drag((0, 550), (200, 550))
        page.tab.drag((0, 550), (-100, 550))
        wait_until("it was dragged", lambda: page.truck_shift()[0] == -2.5)


def nothing_is_saved_up_while_the_sound_is_held_back(chromium):
    with listening(chromium, "/") as page:
        tab = page.tab
        page.wait_until_connected()
        page.hold_sound()
        tab.click("Press the springs")
        page.wait_until_it_says("Waiting for the browser to start the sound")
        tab.press("b")
        tab.press("d")
        tab.drag((0, 550), (200, 580))
        tab.touch("touchStart", tab.place_in_picture(-400, 720))
        tab.touch("touchMove", tab.place_in_picture(-100, 720))
        page.wait_until_it_says("Tap to start")

        page.allow_sound()
        page.resume()
        wait_until("the sign went", lambda: not page.says("Tap to start"))
        assert page.stays_put(1) and page.tally() == (0, 0)

        # The finger is still down, and brushes on from where it has got to.
        first_chain = page.drawn()[-1].split("M")[1]
        for x in [300, 400]:
            tab.touch("touchMove", tab.place_in_picture(x, 720))
        wait_until("it rang", lambda: page.tally()[1] > 0)
        assert page.drawn()[-1].split("M")[1] == first_chain


def decorating_works_while_the_truck_waits_and_the_swing_waits_too(chromium):
    with listening(chromium, "/") as page:
        page.wait_until_connected()
        page.hold_sound()
        page.tab.click("Decorate")
        page.tab.click_at(*page.tab.place_in_picture(0, 720))
        wait_until("it was hung", lambda: page.tab.hung_pieces()[11] == "52 mm leaf")
        assert page.stays_put(0.5) and page.tally() == (0, 0) and page.says("Tap to start")

        page.allow_sound()
        page.tab.click("Tap to start")
        wait_until("it rang", lambda: page.tally()[1] > 0)


def a_mouse_keeps_its_hold_through_a_call_and_drags_nothing_meanwhile(chromium):
    with listening(chromium, "/") as page:
        tab = page.tab
        page.start_sound()
        tab.mouse("mousePressed", 0, 550, button="left", buttons=1, clickCount=1)
        wait_until("it was pressed", page.is_truck_pressed)
        page.interrupt()
        tab.mouse("mouseMoved", 200, 550, button="left", buttons=1)
        tab.press("x")
        page.samples(page.now(), 1)
        assert page.truck_shift()[0] == 0, page.truck_shift()

        tab.mouse("mouseMoved", 160, 550, button="left", buttons=1)
        wait_until("it was dragged back to the left", lambda: page.truck_shift()[0] < -0.9)


def a_brush_that_a_call_stops_goes_on_to_the_end(chromium):
    with listening(chromium, "/") as page:
        page.start_sound()
        page.tab.value_of("""new MutationObserver(() => {
            const x = document.querySelector(".finger")?.cx.baseVal.value
            if (x > -300 && !window.farthest) heard.context.suspend()
            if (x > -300) window.farthest = x
        }).observe(document.querySelector(".fringe"), { attributes: true, subtree: true })""")
        page.tab.press("b")
        page.wait_until_stopped()
        assert page.stays_put(2) and page.tab.value_of("farthest") < 300

        page.tab.press("x")
        wait_until("the finger left", lambda: not page.tab.count(".finger"))
        assert page.tab.value_of("farthest") > 380


run(
    whatever_starts_a_slow_sound_does_its_whole_job,
    a_swipe_that_starts_a_slow_sound_brushes_all_that_it_went_through,
    a_mouse_that_is_still_down_when_a_slow_sound_starts_drags_from_where_it_came_down,
    a_second_drag_replaces_a_first_that_is_waiting_for_the_sound,
    nothing_is_saved_up_while_the_sound_is_held_back,
    decorating_works_while_the_truck_waits_and_the_swing_waits_too,
    a_mouse_keeps_its_hold_through_a_call_and_drags_nothing_meanwhile,
    a_brush_that_a_call_stops_goes_on_to_the_end,
)
