"""Works the built page, and hears what it sends to the loudspeaker."""
import cmath
import contextlib
import math
import threading
import time

from .chromium import HERE, wait_until

# A disk at 880 Hz beside a bell at 1568 Hz, on the left, and a leaf at 1319 Hz by itself.
TRIO = "/?fringe=" + "---" * 3 + "dp6bp6" + "---" * 7 + "ln6" + "---" * 10

TRUCK_BODY = "document.querySelector('.layer:has(#chevrons)')"

# How far the truck's body is drawn to the right of its place and below it, in percent.
TRUCK_SHIFT = f"`${{{TRUCK_BODY}.style.translate || 0}} 0`.split(' ', 2).map(parseFloat)"


def hook_x(hook):
    """Where a hook is across the picture. They count from 0, though the page says "hook 1"."""
    return 36 * (hook - 11)


class Listener:
    def __init__(self, tab):
        self.tab = tab

    def tally(self):
        """How many collisions the page says there have been, and how many were sounded."""
        text = self.tab.value_of("document.querySelector('.tally').textContent")
        words = text.replace(",", "").split()
        return int(words[0]), int(words[2])

    def unsounded(self):
        recorded, sounded = self.tally()
        return recorded - sounded

    def says(self, words):
        return words in self.tab.value_of("document.body.innerText")

    def wait_until_it_says(self, words):
        wait_until(f"it said {words}", lambda: self.says(words))

    def flick_disk(self):
        self.tab.click_at(*self.tab.place_in_picture(hook_x(3), 745))

    def set_volume(self, percent):
        self.tab.value_of(f"""{{
            const slider = document.querySelector("[aria-label=Volume]")
            slider.value = {percent}
            slider.dispatchEvent(new Event("input", {{ bubbles: true }}))
        }}""")

    def save_elsewhere(self, code):
        """Saves a fringe from another window, as another tab would, and waits for it to show."""
        before = self.tab.hung_pieces()
        self.tab.value_of(f"""{{
            const frame = document.head.appendChild(document.createElement("iframe"))
            frame.contentWindow.localStorage.fringe = '"{code}"'
        }}""")
        wait_until("the other tab's fringe showed", lambda: self.tab.hung_pieces() != before)

    def wait_until_connected(self):
        wait_until("it reached the loudspeaker", lambda: self.tab.value_of("heard.is_connected"))

    def start_sound(self, key="x"):
        self.wait_until_connected()
        self.tab.press(key)
        wait_until("the audio thread ran", lambda: self.now() > 0)
        self.rate = self.tab.value_of("heard.rate")

    def now(self):
        return self.tab.value_of("heard.left.length")

    def samples(self, start, seconds, ear="left"):
        end = start + round(seconds * self.rate)
        wait_until("the samples came", lambda: self.now() >= end)
        return self.tab.value_of(f"heard.{ear}.slice({start}, {end})")

    def onset(self, start=0):
        """Waits for the first sample that isn't silent, and says which it is."""
        first = f"heard.left.findIndex((sample, i) => i >= {start} && sample != 0)"
        wait_until("there was a sound", lambda: self.tab.value_of(first) >= 0)
        return self.tab.value_of(first)

    def delay_sound(self, milliseconds=700):
        """Has the browser take this long to start the sound, each time that it's asked."""
        self.tab.value_of(f"hold.milliseconds = {milliseconds}")

    def hold_sound(self):
        """Has the browser ignore each request to start the sound, until `allow_sound`."""
        self.tab.value_of("hold.is_on = true")

    def allow_sound(self):
        self.tab.value_of("hold.is_on = false")

    def resume(self):
        """Starts the sound without the page's asking, as a phone may after a call."""
        self.tab.value_of("void heard.context.resume()")

    def interrupt(self):
        """Stops the sound, as a phone does for a call."""
        self.tab.value_of("void heard.context.suspend()")
        self.wait_until_stopped()

    def wait_until_stopped(self):
        state = "heard.context.state"
        wait_until("the sound stopped", lambda: self.tab.value_of(state) == "suspended")

    def truck_shift(self):
        return self.tab.value_of(TRUCK_SHIFT)

    def is_truck_pressed(self):
        """Whether it's as low as a resting hand keeps it."""
        return self.truck_shift()[1] > 3

    def hooks_held_aside(self):
        """The hooks of a full fringe whose pendants are over 3 units from straight below."""
        pendants = "[...document.querySelectorAll('.hung .pendant')]"
        places = self.tab.value_of(pendants + ".map(it => it.transform.baseVal[0].matrix.e)")
        return [hook for hook, x in enumerate(places) if abs(x - hook_x(hook)) > 3]

    def drawn(self):
        """Where the truck and every bead are drawn."""
        return self.tab.value_of("""
            [...document.querySelectorAll(".layer, .hung > g:first-child > path:first-child")]
                .map(it => it.getAttribute("d") ?? it.style.cssText)
        """)

    def stays_put(self, seconds):
        """Whether nothing moves and nothing is recorded for this long."""
        before = self.drawn(), self.tally()[0]
        time.sleep(seconds)
        return (self.drawn(), self.tally()[0]) == before

    def wait_until_still(self):
        """A fringe that's at rest is never redrawn, so this counts frames that change nothing."""
        self.tab.value_of("""{
            const drawn = () => document.querySelector(".hung").innerHTML
            let last = drawn()
            window.calm_frames = 0
            requestAnimationFrame(function look() {
                calm_frames = drawn() == last ? calm_frames + 1 : 0
                last = drawn()
                if (calm_frames < 60) requestAnimationFrame(look)
            })
        }""")
        wait_until("it hung still", lambda: self.tab.value_of("calm_frames") >= 60)

    def amplitude_at(self, samples, hertz):
        """How much of one frequency there is, by a Fourier sum under a Hann window."""
        total = sum(
            sample
            * (1 - math.cos(math.tau * i / len(samples)))
            * cmath.rect(1, math.tau * hertz * i / self.rate)
            for i, sample in enumerate(samples)
        )
        return 2 * abs(total) / len(samples)


def peak(samples):
    return max(map(abs, samples))


@contextlib.contextmanager
def listening(chromium, path, first_script=(HERE / "microphone.js").read_text(), is_phone=False):
    with chromium.tab(path, first_script, is_phone) as tab:
        yield Listener(tab)


@contextlib.contextmanager
def stalling(chromium, is_stalled):
    """Holds back the files whose paths `is_stalled` picks, until the block ends."""
    released = threading.Event()
    with chromium.network(lambda path: is_stalled(path) and released.wait()):
        try:
            yield
        finally:
            released.set()
