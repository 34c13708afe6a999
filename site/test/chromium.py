"""Drives the built page in Chromium through DevTools, for what a page test can't do: real flicks,
timed clicks, tabs that run side by side, forced colors and sound."""
import base64
import contextlib
import fcntl
import http.server
import json
import os
import shutil
import signal
import subprocess
import tempfile
import threading
import time

PHONE = {"size": (390, 800), "is_phone": True}


def start_chromium(profile, **options):
    names = [os.environ.get("CHROME_PATH", ""), "chromium", "chromium-browser", "google-chrome"]
    program = next(filter(None, map(shutil.which, names)), None)
    assert program, "Chromium isn't on the PATH"
    flags = ["--headless", "--no-first-run", "--disable-background-networking", "--disable-gpu",
             "--disable-background-timer-throttling", "--remote-debugging-pipe",
             f"--user-data-dir={profile}"]
    if os.environ.get("STET_NO_BROWSER_SANDBOX") == "1":
        flags.append("--no-sandbox")
    return subprocess.Popen([program, *flags], start_new_session=True,
                            stdout=subprocess.DEVNULL, stderr=subprocess.DEVNULL, **options)


def wait_until(condition, what):
    deadline = time.monotonic() + 60
    while not (found := condition()):
        assert time.monotonic() < deadline, f"gave up waiting until {what}"
        time.sleep(0.02)
    return found


def find(selector, label):
    return f"""[...document.querySelectorAll({selector!r})]
        .find(it => [null, it.ariaLabel, it.textContent.trim()].includes({json.dumps(label)}))"""


class Refused(Exception):
    """DevTools couldn't carry out a command."""


class Browser:
    def __init__(self, origin, commands, replies):
        self.origin, self.commands, self.replies = origin, commands, replies
        self.count, self.unread, self.answers = 0, b"", {}

    def send(self, method, session=None, **params):
        """Doesn't wait for the answer, and returns the number to ask for it by."""
        self.count += 1
        message = {"id": self.count, "method": method, "params": params}
        if session:
            message["sessionId"] = session
        self.commands.write(json.dumps(message).encode() + b"\0")
        self.commands.flush()
        return self.count

    def answer(self, number):
        while number not in self.answers:
            more = self.replies.read1(1 << 20)
            assert more, "Chromium has gone"
            *messages, self.unread = (self.unread + more).split(b"\0")
            self.answers |= {it["id"]: it for it in map(json.loads, messages) if "id" in it}
        reply = self.answers.pop(number)
        if "error" in reply:
            raise Refused(reply["error"]["message"])
        return reply["result"]

    def call(self, method, session=None, **params):
        return self.answer(self.send(method, session, **params))

    @contextlib.contextmanager
    def visitor(self):
        """Gives someone who has never been here, with storage of their own."""
        context = self.call("Target.createBrowserContext")["browserContextId"]
        yield Visitor(self, context)
        self.call("Target.disposeBrowserContext", browserContextId=context)


class Visitor:
    def __init__(self, browser, context):
        self.browser, self.context = browser, context

    def open_together(self, addresses):
        asked = [self.browser.send("Target.createTarget", url=self.browser.origin + address,
                                   browserContextId=self.context) for address in addresses]
        tabs = [Tab(self.browser, self.browser.answer(number)["targetId"]) for number in asked]
        for tab in tabs:
            tab.wait_for_page()
        return tabs

    def open(self, address="/", size=(1366, 800), is_phone=False):
        [tab] = self.open_together([address])
        tab.call("Emulation.setDeviceMetricsOverride", width=size[0], height=size[1],
                 deviceScaleFactor=1, mobile=is_phone)
        tab.call("Emulation.setTouchEmulationEnabled", enabled=is_phone)
        return tab

    def open_ode(self, address="/", **options):
        """Opens the page, and then Ode to Joy from its menu."""
        tab = self.open(address, **options)
        tab.press("Tunes", "Ode to Joy")
        return tab

    def open_after(self, script, address):
        """Runs a script ahead of the page's own."""
        blank = self.browser.call("Target.createTarget", url="about:blank",
                                  browserContextId=self.context)
        tab = Tab(self.browser, blank["targetId"])
        tab.call("Page.enable")
        tab.call("Page.addScriptToEvaluateOnNewDocument", source=script)
        tab.call("Page.navigate", url=self.browser.origin + address)
        tab.wait_for_page()
        return tab


class Tab:
    def __init__(self, browser, target):
        self.browser = browser
        attached = browser.call("Target.attachToTarget", targetId=target, flatten=True)
        self.session = attached["sessionId"]

    def send(self, method, **params):
        return self.browser.send(method, self.session, **params)

    def call(self, method, **params):
        return self.browser.call(method, self.session, **params)

    def run(self, script):
        reply = self.call("Runtime.evaluate", expression=script, returnByValue=True,
                          awaitPromise=True)
        assert "exceptionDetails" not in reply, reply
        return reply["result"].get("value")

    def draw(self):
        self.run("new Promise(done => requestAnimationFrame(() => requestAnimationFrame(done)))")

    def finish_animations(self):
        self.run("document.getAnimations().forEach(it => it.finish())")

    def has_loaded(self):
        # The page takes a tune out of its address once it has opened it.
        try:
            return self.run("!window.isLeaving && !location.search && !!window.roll")
        except Refused:
            # The question arrived between one document and the next.
            return False

    def wait_for_page(self):
        wait_until(self.has_loaded, "the page has loaded")

    def reload(self):
        self.run("window.isLeaving = true")
        self.call("Page.reload")
        self.wait_for_page()

    def texts(self, selector):
        return self.run(f"[...document.querySelectorAll({selector!r})].map(it => it.textContent)")

    def box(self, selector, label=None):
        """Where the first match is in the window, or the first that has this label."""
        script = f"{find(selector, label)}?.getBoundingClientRect().toJSON()"
        return wait_until(lambda: self.run(script), f"there's a {label or selector}")

    def boxes(self, selector):
        return self.run(f"""[...document.querySelectorAll({selector!r})]
            .map(it => it.getBoundingClientRect().toJSON())""")

    def middle(self, selector, label=None):
        box = self.box(selector, label)
        return box["x"] + box["width"] / 2, box["y"] + box["height"] / 2

    def picture(self):
        """Returns a function that gives the color at a point of the window, as it is now."""
        png = self.call("Page.captureScreenshot")["data"]
        width, encoded = self.run(f"""(async () => {{
            const image = await createImageBitmap(new Blob([Uint8Array.fromBase64("{png}")]))
            const pen = new OffscreenCanvas(image.width, image.height).getContext("2d")
            pen.drawImage(image, 0, 0)
            const pixels = pen.getImageData(0, 0, image.width, image.height).data
            return [image.width, new Uint8Array(pixels.buffer).toBase64()]
        }})()""")
        pixels = base64.b64decode(encoded)

        def color_at(x, y):
            start = 4 * (int(y) * width + int(x))
            return tuple(pixels[start:start + 3])
        return color_at

    def click_at(self, point, count=1, button="left", **params):
        for kind in ["mouseMoved", "mousePressed", "mouseReleased"]:
            press = {} if kind == "mouseMoved" else {"button": button, "clickCount": count}
            self.call("Input.dispatchMouseEvent", type=kind, x=point[0], y=point[1], **press,
                      **params)

    def touch(self, kind, point=None, **params):
        """Doesn't wait for the page, as a finger wouldn't."""
        points = [{"x": point[0], "y": point[1]}] if point else []
        return self.send("Input.dispatchTouchEvent", type=kind, touchPoints=points, **params)

    def tap_at(self, point, seconds=0.05, began=None):
        began = began or time.time()
        self.touch("touchStart", point, timestamp=began)
        time.sleep(seconds)
        self.browser.answer(self.touch("touchEnd", timestamp=began + seconds))

    def enter(self):
        for kind in ["keyDown", "keyUp"]:
            self.call("Input.dispatchKeyEvent", type=kind, key="Enter", text="\r",
                      windowsVirtualKeyCode=13)

    def press(self, *labels):
        """Presses these buttons in turn, by keyboard."""
        self.call("Page.bringToFront")
        for label in labels:
            self.box("button", label)
            self.run(f"{find('button', label)}.focus()")
            self.enter()
            self.draw()

    def song(self):
        """The open song as it's saved, which is what a reload would show."""
        return self.run("JSON.parse(localStorage.songs).current")


def run_checks(*checks):
    """Serves the built site, and gives each check a browser that can open it."""
    class Handler(http.server.SimpleHTTPRequestHandler):
        def __init__(self, *args):
            super().__init__(*args, directory=os.environ["SITE"])

        def log_message(self, *args):
            pass

    class Server(http.server.ThreadingHTTPServer):
        request_queue_size = 64

    (their_input, commands), (replies, their_output) = os.pipe(), os.pipe()

    # Chromium reads commands from descriptor 3, and answers on 4.
    def connect():
        ends = [fcntl.fcntl(end, fcntl.F_DUPFD_CLOEXEC, 5) for end in (their_input, their_output)]
        for number, end in enumerate(ends, 3):
            os.dup2(end, number)

    with (Server(("127.0.0.1", 0), Handler) as server,
          tempfile.TemporaryDirectory(ignore_cleanup_errors=True) as profile):
        process = start_chromium(profile, preexec_fn=connect, close_fds=False)
        os.close(their_output)
        threading.Thread(target=server.serve_forever, daemon=True).start()
        browser = Browser(f"http://127.0.0.1:{server.server_port}", open(commands, "wb"),
                          open(replies, "rb"))
        try:
            for check in checks:
                check(browser)
                print("ok:", check.__name__.replace("_", " "), flush=True)
        finally:
            os.killpg(process.pid, signal.SIGKILL)
            process.wait()
            server.shutdown()
