#!/usr/bin/env python3
"""Tunes the built page's fringe by ear: strikes and flicks, with sound and while it's awaited."""
import contextlib
import sys

sys.dont_write_bytecode = True
from support.chromium import run, wait_until
from support.listener import listening, peak, stalling

MOONS = "malkauns.dr9dr9dr9dr9dr8do8do8do8dm7dm7dm7dk7dk6dk6dk6dh6dh5dh5df5df5df4df4df4"

WATCH_STRIKER = """{
    window.has_swung = false
    new MutationObserver(() => has_swung ||= !striker().endsWith("rotate(30.0)"))
        .observe(document.querySelector(".hear"), { attributes: true, subtree: true })
    window.striker = () => document.querySelector(".striker").getAttribute("transform")
}"""


@contextlib.contextmanager
def decorating(chromium):
    """Opens Decorate by a click that the browser doesn't count as allowing sound."""
    with listening(chromium, "/") as page:
        page.hold_sound()
        page.tab.value_of("document.querySelectorAll('[role=tab]')[1].click()")
        page.wait_until_it_says("52 mm, E6, Re")
        page.allow_sound()
        page.tab.value_of(WATCH_STRIKER)
        yield page


def a_strike_rings_the_leaf_and_the_striker_and_ends_in_silence(chromium):
    with decorating(chromium) as page:
        page.start_sound()
        before = page.drawn()
        page.tab.click("Hear it")
        samples = page.samples(page.onset(), 0.2)
        note = page.amplitude_at(samples, 1318)
        for hertz in [2557, 3633, 7124, 4698]:
            assert 0.001 < page.amplitude_at(samples, hertz) < note / 2, hertz
        assert page.amplitude_at(samples[: len(samples) // 5], 12948) > 0.0005
        assert page.amplitude_at(samples, 1175) < 0.0002

        wait_until("it fell silent", lambda: peak(page.samples(page.now(), 1)) == 0)
        assert page.says("1 collision, 1 sounded") and page.drawn() == before
        assert page.tab.value_of("has_swung")


def a_pointer_on_size_strikes_each_of_the_raags_notes_once(chromium):
    with decorating(chromium) as page:
        page.start_sound()
        left, width, y = page.tab.value_of("""{
            const box = document.querySelector("[aria-label=Size]").getBoundingClientRect();
            [box.x, box.width, box.y + box.height / 2]
        }""")
        mouse = lambda kind, share: page.tab.call(
            "Input.dispatchMouseEvent", type=kind, x=left + share * width, y=y, button="left",
            buttons=1, clickCount=1,
        )
        mouse("mousePressed", 0.02)
        notes = []
        for step in range(1, 41):
            mouse("mouseMoved", step / 40)
            reading = page.tab.value_of("document.querySelector('.reading').textContent")
            notes.append(reading.split(", ")[1])
        mouse("mouseReleased", 1)
        assert list(dict.fromkeys(notes)) == "E7 D7 B6 A6 F♯6 E6 D6 B5".split(), notes
        wait_until("all were sounded", lambda: page.unsounded() == 0)
        assert page.tally() == (8, 8)


def a_storm_of_strikes_in_a_drive_loses_none(chromium):
    with decorating(chromium) as page:
        page.start_sound()
        page.tab.value_of("for (let i = 0; i < 200; i++) document.querySelector('.hear').click()")
        wait_until("all were sounded", lambda: page.tally() == (200, 200))
        page.tab.press("d")
        for key in "hf" * 50 + "d":
            page.tab.press(key)
        page.wait_until_still()
        assert page.unsounded() == 0 and page.tally()[0] > 250, page.tally()


def another_tabs_raag_is_followed_in_exact_silence(chromium):
    with decorating(chromium) as page:
        page.start_sound()
        page.save_elsewhere(MOONS)
        page.wait_until_it_says("51 mm, F6, komal Ga")
        assert peak(page.samples(0, page.now() / page.rate + 2)) == 0
        assert page.tally() == (0, 0) and not page.tab.value_of("has_swung")


def nothing_is_struck_or_flicked_while_the_synthesizer_loads(chromium):
    with contextlib.ExitStack() as visit:
        with stalling(chromium, lambda path: "audio" in path):
            page = visit.enter_context(decorating(chromium))
            before = page.drawn()
            page.tab.press("h")
            page.tab.press("f")
            page.tab.press_right_on("Size")
            page.wait_until_it_says("56 mm, D6, Sa")
            wait_until("the sound was allowed", lambda: page.now() > 0)
            assert page.stays_put(2) and page.tally() == (0, 0)

        page.start_sound()
        assert peak(page.samples(0, page.now() / page.rate + 1)) == 0
        assert page.tally() == (0, 0) and page.drawn() == before
        assert not page.tab.value_of("has_swung")

        page.tab.press("f")
        assert page.amplitude_at(page.samples(page.onset(), 0.1), 3191) > 0.002, "it wasn't the bell"
        page.wait_until_still()
        assert page.unsounded() == 0 and page.tally()[0] > 0


def pick_up_by_touch(tab):
    tab.value_of("document.querySelectorAll('.shapes button')[3].click()")
    tab.tap_at(*tab.place_in_picture(0, 720))


def a_strike_or_flick_that_starts_a_slow_sound_is_heard(chromium):
    for deed in [lambda tab: tab.click("Hear it"), lambda tab: tab.press("f"), pick_up_by_touch]:
        with decorating(chromium) as page:
            page.wait_until_connected()
            page.delay_sound()
            deed(page.tab)
            page.onset()
            wait_until("all were sounded", lambda: page.unsounded() == 0)


def a_hand_that_is_emptied_while_its_strike_waits_is_not_struck(chromium):
    with decorating(chromium) as page:
        page.wait_until_connected()
        page.delay_sound()
        page.tab.value_of("""
            document.querySelector(".hear").click()
            document.querySelectorAll(".shapes button")[4].click()
        """)
        page.start_sound()
        assert peak(page.samples(0, 1)) == 0 and page.tally() == (0, 0)


run(
    a_strike_rings_the_leaf_and_the_striker_and_ends_in_silence,
    a_pointer_on_size_strikes_each_of_the_raags_notes_once,
    a_storm_of_strikes_in_a_drive_loses_none,
    another_tabs_raag_is_followed_in_exact_silence,
    nothing_is_struck_or_flicked_while_the_synthesizer_loads,
    a_strike_or_flick_that_starts_a_slow_sound_is_heard,
    a_hand_that_is_emptied_while_its_strike_waits_is_not_struck,
)
