"""Drives the built site in Chromium, for the settings that Stet's page tests can't make."""
import contextlib, functools, http.server, json, os, shutil, subprocess, tempfile, threading

JARS = {"A": "Amber", "B": "Blue", "C": "Coral", "D": "Damson"}


class QuietHandler(http.server.SimpleHTTPRequestHandler):
    def log_message(self, *_):
        pass


@contextlib.contextmanager
def open_browser():
    """Serves the folder that SITE names on the loopback address, to a browser with nothing saved."""
    handler = functools.partial(QuietHandler, directory=os.environ["SITE"])
    server = http.server.ThreadingHTTPServer(("127.0.0.1", 0), handler)
    threading.Thread(target=server.serve_forever, daemon=True).start()
    with tempfile.TemporaryDirectory(ignore_cleanup_errors=True) as profile:
        browser = Browser(profile, f"http://127.0.0.1:{server.server_port}/")
        try:
            yield browser
        finally:
            browser.process.terminate()
            browser.process.wait()
            server.shutdown()


class Browser:
    def __init__(self, profile, address):
        self.address, self.calls, self.unread = address, 0, b""
        program = os.environ.get("CHROME_PATH") or shutil.which("chromium") or "chrome"
        flags = ["--headless", "--no-sandbox", "--remote-debugging-pipe", f"--user-data-dir={profile}"]

        # With no window, it would tell the page that there's no mouse to hover with.
        flags.append("--blink-settings=primaryHoverType=2,primaryPointerType=4")

        # Chromium takes its commands on descriptor 3, and answers on 4.
        self.process = subprocess.Popen(
            ["sh", "-c", 'exec "$@" 3<&0 4>&1 </dev/null >/dev/null 2>&1', "sh", program, *flags],
            stdin=subprocess.PIPE, stdout=subprocess.PIPE, bufsize=0,
        )

    def call(self, method, session=None, **params):
        self.calls += 1
        command = {"id": self.calls, "method": method, "params": params}
        if session:
            command["sessionId"] = session
        self.process.stdin.write(json.dumps(command).encode() + b"\0")
        while True:
            while b"\0" not in self.unread:
                more = self.process.stdout.read(1 << 16)
                assert more, "Chromium has ended"
                self.unread += more
            text, self.unread = self.unread.split(b"\0", 1)
            reply = json.loads(text)
            if reply.get("id") == self.calls:
                assert "error" not in reply, (method, reply["error"])
                return reply["result"]


class Tab:
    def __init__(self, browser, width=1280, height=800, font=16, media={}, has_touch=False):
        self.browser = browser
        self.target = browser.call("Target.createTarget", url="about:blank")["targetId"]
        self.session = browser.call("Target.attachToTarget", targetId=self.target, flatten=True)["sessionId"]
        features = {"prefers-reduced-motion": "reduce", **media}
        self.call("Emulation.setEmulatedMedia", features=[{"name": k, "value": v} for k, v in features.items()])
        if has_touch:
            self.call("Emulation.setTouchEmulationEnabled", enabled=True)
        self.set_screen(width, height, font)
        self.load()

    def call(self, method, **params):
        return self.browser.call(method, self.session, **params)

    def set_screen(self, width, height, font):
        self.call("Page.setFontSizes", fontSizes={"standard": font})
        self.call("Emulation.setDeviceMetricsOverride", width=width, height=height, deviceScaleFactor=1, mobile=False)

    def load(self):
        self.call("Page.navigate", url=self.browser.address)
        self.run("while (!document.querySelector('.book')) await new Promise(requestAnimationFrame)")

    def run(self, script):
        """Runs the body of an async function in the page, and gives what it returns."""
        reply = self.call("Runtime.evaluate", expression=f"(async () => {{ {script} }})()", awaitPromise=True, returnByValue=True)
        assert "exceptionDetails" not in reply, reply["exceptionDetails"]
        return reply["result"].get("value")

    def press(self, label):
        """Presses the first button whose label starts with this."""
        self.run(f"""
            const label = button => button.ariaLabel ?? button.textContent
            const buttons = [...document.querySelectorAll('button')]
            buttons.find(button => label(button).startsWith({json.dumps(label)})).click()
            await new Promise(requestAnimationFrame)""")

    def text(self, selector):
        return self.run(f"return document.querySelector({json.dumps(selector)})?.textContent")

    def follow_hint(self):
        """Asks the guide, and does as she says."""
        self.press("Hint")
        words = self.text(".message").split("“")[1].replace(".", "").replace("”", "").split()
        match words:
            case ["Fill" | "Empty" as verb, jar]:
                labels = [f"{verb} {jar}"]
            case ["Pour", jar, "into", other]:
                labels = [f"{jar} jar", f"{other} jar"]
            case ["Take", jar, "to", camel]:
                labels = [f"{jar} jar", camel]
            case ["The", "clues", "leave", "only", size, "for", jar, "Chalk", "it"]:
                labels = [f"{jar} {size}", f"{jar} {size}", "Chalk"]
        for label in labels:
            self.press(label)

    def make(self, moves):
        """In `moves`, "+A" fills Amber, "-A" empties it, and "AB" pours it into Blue."""
        for first, jar in moves.split():
            if first in JARS:
                self.press(f"{JARS[first]} jar")
                self.press(f"{JARS[jar]} jar")
            else:
                self.press(f"{'Fill' if first == '+' else 'Empty'} {JARS[jar]}")
