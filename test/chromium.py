"""Serves the built page and drives it in Chromium, in real time, for the scripts beside this."""
import functools, http.server, json, os, shutil, subprocess, sys, tempfile, threading, time


class Chromium:
    """Speaks the DevTools protocol, which Chromium reads from file 3 and answers on file 4."""

    def __init__(self, program, profile, site):
        self.site = site
        self.process = subprocess.Popen(
            ["sh", "-c", 'exec "$@" 3<&0 4>&1 </dev/null >/dev/null 2>&1', "sh", program,
             "--headless", "--no-sandbox", "--remote-debugging-pipe", "--mute-audio",
             f"--user-data-dir={profile}"],
            stdin=subprocess.PIPE, stdout=subprocess.PIPE)

    def call(self, method, session=None, **params):
        request = {"id": 1, "method": method, "params": params}
        if session:
            request["sessionId"] = session
        self.process.stdin.write(json.dumps(request).encode() + b"\0")
        self.process.stdin.flush()
        while True:
            message = bytearray()
            while (byte := self.process.stdout.read(1)) != b"\0":
                assert byte, "Chromium has stopped"
                message += byte
            reply = json.loads(message)
            if "id" in reply:
                assert "error" not in reply, reply
                return reply["result"]


class Page:
    """A first visit, in a window of this width."""

    def __init__(self, chromium, width):
        context = chromium.call("Target.createBrowserContext")
        target = chromium.call("Target.createTarget", url="about:blank", **context)
        session = chromium.call("Target.attachToTarget", flatten=True, **target)["sessionId"]
        self.call = functools.partial(chromium.call, session=session)
        self.close = lambda: chromium.call("Target.disposeBrowserContext", **context)
        self.call("Emulation.setDeviceMetricsOverride",
                  width=width, height=800, deviceScaleFactor=1, mobile=width < 500)
        self.call("Emulation.setTouchEmulationEnabled", enabled=True)
        self.call("Page.navigate", url=chromium.site)
        self.wait_until("document.querySelector('#strike') !== null")
        self.clock = time.time()

    def read(self, script):
        return self.call("Runtime.evaluate", expression=script, returnByValue=True,
                         awaitPromise=True)["result"].get("value")

    def wait_until(self, condition):
        deadline = time.monotonic() + 60
        while not self.read(condition):
            assert time.monotonic() < deadline, f"never true: {condition}"
            time.sleep(0.05)

    def open_record(self, garden, shots):
        """Reloads in this garden, with these shots as its record."""
        names = ["line", "aim", "strength", "follow_through"]
        saved = json.dumps({"shots": {garden: [dict(zip(names, shot)) for shot in shots]}})
        self.read(f"""localStorage.setItem('garden', '{garden}')
          localStorage.setItem('longest-runs', {json.dumps(saved)})
          window.is_old = true""")
        self.call("Page.reload")
        self.wait_until("!window.is_old && document.querySelector('.diagram') !== null")

    def settle(self):
        self.read("""(async () => {
          for (let i = 0; i < 3; i++) await new Promise(requestAnimationFrame)
          await Promise.allSettled(document.getAnimations()
            .filter(it => it.effect.getTiming().iterations < Infinity).map(it => it.finished))
        })()""")

    def place_of(self, label):
        return self.read(f"""{{
          const box = [...document.querySelectorAll('button')]
            .find(it => (it.ariaLabel ?? it.innerText).trim().startsWith({json.dumps(label)}))
            .getBoundingClientRect();
          [box.x + box.width / 2, box.y + box.height / 2]
        }}""")

    def press(self, pointer, place, after, count=1):
        """Presses for 50 ms, `after` seconds from the end of the last press."""
        x, y = place
        for is_down in (True, False):
            self.clock += after if is_down else 0.05
            time.sleep(max(0, self.clock - time.time()))
            if pointer == "finger":
                self.call("Input.dispatchTouchEvent", timestamp=self.clock,
                          type="touchStart" if is_down else "touchEnd",
                          touchPoints=[{"x": x, "y": y}] if is_down else [])
            else:
                self.call("Input.dispatchMouseEvent", timestamp=self.clock, x=x, y=y,
                          type="mousePressed" if is_down else "mouseReleased",
                          pointerType=pointer, button="left", clickCount=count)

    def pause(self):
        self.settle()
        self.clock = time.time()


class QuietFiles(http.server.SimpleHTTPRequestHandler):
    def log_message(self, *_):
        pass


def check(faults):
    """Exits with whatever `faults(chromium)` yields."""
    program = os.environ.get("CHROME_PATH") or shutil.which("chromium")
    assert program, "Chromium isn't on PATH, and CHROME_PATH isn't set"
    files = functools.partial(QuietFiles, directory=os.environ["SITE"])
    server = http.server.ThreadingHTTPServer(("127.0.0.1", 0), files)
    threading.Thread(target=server.serve_forever, daemon=True).start()
    with tempfile.TemporaryDirectory(ignore_cleanup_errors=True) as profile:
        chromium = Chromium(program, profile, f"http://127.0.0.1:{server.server_port}")
        try:
            found = list(faults(chromium))
        finally:
            chromium.process.terminate()
            chromium.process.wait()
    sys.exit("\n".join(found) or None)
