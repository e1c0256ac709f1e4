"""Serves the built site, and drives a headless Chromium over its debugging pipe."""
import contextlib
import fcntl
import functools
import http.server
import json
import os
import select
import shutil
import signal
import tempfile
import threading
import time
from pathlib import Path

HERE = Path(__file__).parent

# No step takes more than a few seconds, so this only ends a run that has gone wrong.
PATIENCE = 60


class Files(http.server.SimpleHTTPRequestHandler):
    def do_GET(self):
        fault = self.path != "/recorder.js" and self.server.before_reply(self.path)
        if callable(fault):
            fault(self)
        else:
            super().do_GET()

    def translate_path(self, path):
        # The page's content policy only lets the audio thread load a script from its own site.
        return str(HERE / "recorder.js") if path == "/recorder.js" else super().translate_path(path)

    def log_message(self, *_):
        pass


class Chromium:
    def __init__(self, commands, replies, server):
        self.commands, self.replies, self.server = commands, replies, server
        self.unread, self.last_id = b"", 0

    def call(self, method, session=None, **params):
        self.last_id += 1
        message = {"id": self.last_id, "method": method, "params": params}
        if session:
            message["sessionId"] = session
        os.write(self.commands, json.dumps(message).encode() + b"\0")
        while (reply := self.next_message()).get("id") != self.last_id:
            pass
        assert "error" not in reply, f"{method}: {reply['error']}"
        return reply["result"]

    def next_message(self):
        while b"\0" not in self.unread:
            assert select.select([self.replies], [], [], PATIENCE)[0], "Chromium doesn't answer"
            more = os.read(self.replies, 1 << 20)
            assert more, "Chromium has ended"
            self.unread += more
        message, self.unread = self.unread.split(b"\0", 1)
        return json.loads(message)

    @contextlib.contextmanager
    def tab(self, path, first_script, is_phone=False):
        """Opens the page with nothing saved, and runs `first_script` before the page's own."""
        context = self.call("Target.createBrowserContext")
        target = self.call("Target.createTarget", url="about:blank", **context)
        tab = Tab(self, self.call("Target.attachToTarget", flatten=True, **target)["sessionId"])
        tab.call("Page.enable")
        tab.call("Page.addScriptToEvaluateOnNewDocument", source=first_script)
        if is_phone:
            tab.become_phone()
        tab.visit(path)
        yield tab
        self.call("Target.disposeBrowserContext", **context)

    @contextlib.contextmanager
    def network(self, before_reply):
        """Has the server call `before_reply` with the path of each of the site's files.

        If that returns a function, the function answers the request in place of the file.
        """
        usual, self.server.before_reply = self.server.before_reply, before_reply
        yield
        self.server.before_reply = usual


class Tab:
    def __init__(self, chromium, session):
        self.call = functools.partial(chromium.call, session=session)
        self.site = f"http://127.0.0.1:{chromium.server.server_port}"

    def visit(self, path):
        self.call("Page.navigate", url=self.site + path)
        wait_until("the page was drawn", lambda: self.count(".tally"))

    def count(self, selector):
        return self.value_of(f"document.querySelectorAll('{selector}').length")

    def value_of(self, script):
        reply = self.call("Runtime.evaluate", expression=script, returnByValue=True)
        assert "exceptionDetails" not in reply, reply["exceptionDetails"]
        return reply["result"].get("value")

    def become_phone(self, width=390, height=844):
        self.call("Emulation.setTouchEmulationEnabled", enabled=True)
        size = {"width": width, "height": height, "deviceScaleFactor": 1, "mobile": True}
        self.call("Emulation.setDeviceMetricsOverride", **size)

    def become_laptop(self):
        size = {"width": 1280, "height": 800, "deviceScaleFactor": 1, "mobile": False}
        self.call("Emulation.setDeviceMetricsOverride", **size)

    def deny(self, permission):
        context = self.call("Target.getTargetInfo")["targetInfo"]["browserContextId"]
        denial = {"permission": {"name": permission}, "setting": "denied"}
        self.call("Browser.setPermission", session=None, browserContextId=context, **denial)

    def lose_focus(self):
        """A headless window has no other to lose it to, so this only tells the page that it has."""
        self.value_of("dispatchEvent(new Event('blur'))")

    def signs(self):
        """The words of each sign that's wholly on the picture, with no scrolling."""
        return self.value_of("""{
            const stage = document.querySelector(".stage").getBoundingClientRect();
            [...document.querySelectorAll(".signs > *")].filter(sign => {
                const { left, right, top, bottom } = sign.getBoundingClientRect()
                return left >= Math.max(stage.left, 0) && right <= Math.min(stage.right, innerWidth)
                    && top >= Math.max(stage.top, 0)
                    && bottom <= Math.min(stage.bottom, innerHeight)
            }).map(sign => sign.textContent)
        }""")

    def hung_pieces(self):
        pendants = "[...document.querySelectorAll('.hung .pendant')]"
        return self.value_of(pendants + ".map(it => it.dataset.piece)")

    def place_in_picture(self, x, y):
        """Where in the window this point of the picture is."""
        return self.value_of(f"""{{
            const picture = document.querySelector("svg.fringe")
            const place = new DOMPoint({x}, {y}).matrixTransform(picture.getScreenCTM());
            [place.x, place.y]
        }}""")

    def place_of_button(self, label):
        """Scrolls to the button, and says where in the window its middle is."""
        return self.value_of(f"""{{
            const button = [...document.querySelectorAll("button")]
                .find(it => (it.ariaLabel ?? it.textContent) == "{label}")
            button.scrollIntoView({{ block: "center" }})
            const box = button.getBoundingClientRect();
            [box.x + box.width / 2, box.y + box.height / 2]
        }}""")

    def click(self, label):
        self.click_at(*self.place_of_button(label))

    def click_at(self, x, y):
        for kind in ["mousePressed", "mouseReleased"]:
            self.call("Input.dispatchMouseEvent", type=kind, x=x, y=y, button="left", clickCount=1)

    def mouse(self, kind, x, y, **buttons):
        """Sends one mouse event, at a point of the picture."""
        left, top = self.place_in_picture(x, y)
        self.call("Input.dispatchMouseEvent", type=kind, x=left, y=top, **buttons)

    def drag(self, start, *path):
        self.mouse("mousePressed", *start, button="left", buttons=1, clickCount=1)
        for place in path:
            self.mouse("mouseMoved", *place, button="left", buttons=1)
        self.mouse("mouseReleased", *path[-1], button="left", clickCount=1)

    def touch(self, kind, *places):
        points = [{"x": x, "y": y} for x, y in places]
        self.call("Input.dispatchTouchEvent", type=kind, touchPoints=points)

    def tap_at(self, x, y):
        self.touch("touchStart", (x, y))
        self.touch("touchEnd")

    def tap(self, label):
        self.tap_at(*self.place_of_button(label))

    def press(self, letter):
        for kind in ["keyDown", "keyUp"]:
            self.call("Input.dispatchKeyEvent", type=kind, key=letter, code="Key" + letter.upper())

    def press_right_on(self, label):
        self.value_of(f"document.querySelector('[aria-label={label}]').focus()")
        for kind in ["rawKeyDown", "keyUp"]:
            self.call("Input.dispatchKeyEvent", type=kind, key="ArrowRight", windowsVirtualKeyCode=39)


def wait_until(what, condition):
    deadline = time.monotonic() + PATIENCE
    while not condition():
        assert time.monotonic() < deadline, f"it never happened that {what}"
        time.sleep(0.05)


@contextlib.contextmanager
def serving(folder):
    files = functools.partial(Files, directory=folder)
    server = http.server.ThreadingHTTPServer(("127.0.0.1", 0), files)
    server.before_reply = lambda path: None
    threading.Thread(target=server.serve_forever, daemon=True).start()
    try:
        yield server
    finally:
        server.shutdown()


def high_pipe():
    """A pipe whose ends can be moved to 3 and 4, where Chromium looks, without a clash."""
    ends = os.pipe()
    moved = [fcntl.fcntl(end, fcntl.F_DUPFD_CLOEXEC, 10) for end in ends]
    for end in ends:
        os.close(end)
    return moved


@contextlib.contextmanager
def visiting(folder):
    program = os.environ.get("CHROME") or os.environ.get("CHROME_PATH") or shutil.which("chromium")
    assert program, "Chromium wasn't found on PATH, or by CHROME or CHROME_PATH"
    (its_input, commands), (replies, its_output) = high_pipe(), high_pipe()
    scratch = tempfile.TemporaryDirectory(ignore_cleanup_errors=True)
    with serving(folder) as server, scratch as profile:
        flags = [
            "--headless",
            "--remote-debugging-pipe",
            "--window-size=800,600",
            "--disable-background-networking",
            # The audio thread still runs in real time, with no loudspeaker at the end of it.
            "--disable-audio-output",
            "--autoplay-policy=document-user-activation-required",
            f"--user-data-dir={profile}",
        ]
        # Chromium won't start its sandbox as root.
        if os.geteuid() == 0:
            flags.append("--no-sandbox")
        moves = [(os.POSIX_SPAWN_DUP2, its_input, 3), (os.POSIX_SPAWN_DUP2, its_output, 4)]
        quiet = [(os.POSIX_SPAWN_OPEN, fd, os.devnull, os.O_WRONLY, 0) for fd in (1, 2)]
        pid = os.posix_spawnp(
            program, [program, *flags], os.environ, file_actions=moves + quiet, setpgroup=0
        )
        os.close(its_input)
        os.close(its_output)
        try:
            yield Chromium(commands, replies, server)
        finally:
            os.killpg(pid, signal.SIGKILL)
            os.waitpid(pid, 0)


def run(*checks):
    """Gives each check the same Chromium, which is served the site that `stet test` has built."""
    with visiting(os.environ["SITE"]) as chromium:
        for check in checks:
            check(chromium)
            print("passed:", check.__name__.replace("_", " "), flush=True)
