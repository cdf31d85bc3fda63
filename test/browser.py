"""Drives the built page in headless Chromium, on the real clock, through DevTools."""
import contextlib
import fcntl
import functools
import http.server
import json
import os
import select
import subprocess
import tempfile
import threading
import time

FLAGS = [
    "--headless", "--remote-debugging-pipe", "--enable-unsafe-webgpu",
    "--enable-features=Vulkan", "--use-vulkan=swiftshader", "--use-angle=swiftshader",
    "--use-webgpu-adapter=swiftshader",
    # Without these two, a GPU that has crashed doesn't come back.
    "--disable-gpu-process-crash-limit", "--disable-domain-blocking-for-3d-apis",
]


class QuietHandler(http.server.SimpleHTTPRequestHandler):
    def log_message(self, *_):
        pass


def wait_until(condition, what, seconds=90):
    deadline = time.monotonic() + seconds
    while not condition():
        assert time.monotonic() < deadline, f"gave up waiting for {what}"
        time.sleep(0.05)


class Tab:
    def __init__(self, requests, replies):
        self.requests, self.replies = requests, replies
        self.unread, self.count, self.events, self.session = b"", 0, [], None

    def post(self, method, **params):
        self.count += 1
        message = {"id": self.count, "method": method, "params": params}
        if self.session and not method.startswith("Browser."):
            message["sessionId"] = self.session
        os.write(self.requests, json.dumps(message).encode() + b"\0")
        return self.count

    def receive(self):
        while b"\0" not in self.unread:
            assert select.select([self.replies], [], [], 90)[0], "Chromium doesn't answer"
            chunk = os.read(self.replies, 1 << 20)
            assert chunk, "Chromium has gone"
            self.unread += chunk
        text, self.unread = self.unread.split(b"\0", 1)
        message = json.loads(text)
        self.events.append(message.get("method"))
        return message

    def call(self, method, **params):
        number = self.post(method, **params)
        while (reply := self.receive()).get("id") != number:
            pass
        assert "error" not in reply, reply
        return reply["result"]

    def run(self, script):
        reply = self.call("Runtime.evaluate", expression=script, awaitPromise=True, returnByValue=True)
        assert "exceptionDetails" not in reply, reply
        return reply["result"].get("value")

    def frames(self, count=4):
        for _ in range(count):
            self.run("new Promise(requestAnimationFrame)")

    def click(self, *labels):
        """Presses these buttons, all within one frame."""
        self.run(f"""for (const label of {json.dumps(labels)}) [...document.querySelectorAll("button")]
            .find(button => (button.ariaLabel ?? button.textContent.trim()) == label).click()""")

    def press(self, *labels):
        """Presses these buttons, and lets the page catch up after each."""
        for label in labels:
            self.click(label)
            self.frames()

    def type(self, key):
        for kind in ["keyDown", "keyUp"]:
            self.call("Input.dispatchKeyEvent", type=kind, key=key, code=f"Key{key.upper()}")

    def mouse(self, kind, x, y, buttons=0, button="left"):
        """The place is in millimeters on the paper, while the shelf is out of view."""
        self.post("Input.dispatchMouseEvent", type=kind, x=264 + (x + 11) * 2, y=(y + 11) * 2,
                  buttons=buttons, clickCount=int(kind != "mouseMoved"),
                  button="none" if kind == "mouseMoved" and not buttons else button)

    def figures(self):
        return self.run("""[...document.querySelectorAll(".figures dd")]
            .map(figure => Number(figure.textContent.replaceAll(",", "")))""")

    def start_over(self):
        self.press("Start over", "New lesson")
        wait_until(lambda: self.figures()[0] == 300_000, "a new lesson")


@contextlib.contextmanager
def open_first_screen(script=""):
    """The page, in a window that has two pixels for each millimeter. `script` runs first."""
    handler = functools.partial(QuietHandler, directory=os.environ.get("SITE", "site/tmp/site"))
    server = http.server.ThreadingHTTPServer(("127.0.0.1", 0), handler)
    threading.Thread(target=server.serve_forever, daemon=True).start()
    (its_input, requests), (replies, its_output) = os.pipe(), os.pipe()

    def connect():
        ends = [fcntl.fcntl(end, fcntl.F_DUPFD, 10) for end in (its_input, its_output)]
        for number, end in enumerate(ends, 3):
            os.dup2(end, number)

    with tempfile.TemporaryDirectory(ignore_cleanup_errors=True) as folder:
        # Chromium has no sandbox for root.
        flags = FLAGS + [f"--user-data-dir={folder}/profile"] + ["--no-sandbox"] * (os.geteuid() == 0)
        process = subprocess.Popen([os.environ.get("CHROME_PATH") or "chromium", *flags],
                                   preexec_fn=connect, close_fds=False, stderr=subprocess.DEVNULL)
        tab = Tab(requests, replies)
        try:
            tab.downloads = f"{folder}/downloads"
            tab.call("Browser.setDownloadBehavior", behavior="allowAndName", downloadPath=tab.downloads)
            target = tab.call("Target.createTarget", url="about:blank")["targetId"]
            tab.session = tab.call("Target.attachToTarget", targetId=target, flatten=True)["sessionId"]
            tab.call("Page.enable")
            tab.call("Page.addScriptToEvaluateOnNewDocument", source=script)
            tab.call("Emulation.setDeviceMetricsOverride", width=868, height=492,
                     deviceScaleFactor=1, mobile=False)
            tab.call("Page.navigate", url=f"http://127.0.0.1:{server.server_port}/")
            wait_until(lambda: tab.figures()[1:2] == [15_000], "the first screen")
            yield tab
        finally:
            tab.post("Browser.close")
            with contextlib.suppress(subprocess.TimeoutExpired):
                process.wait(20)
            process.kill()
            server.shutdown()


@contextlib.contextmanager
def open_lesson(script=""):
    """The same, after Start over."""
    with open_first_screen(script) as tab:
        tab.start_over()
        yield tab
