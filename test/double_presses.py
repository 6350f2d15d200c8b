#!/usr/bin/env python3
"""Presses the built page twice in Chromium, with a finger or a mouse, at chosen times.

A page test can't do this, since it keeps its taps half a second apart and its double clicks quick.
Each press here carries its own time, so a slow machine gives the same answers.
"""
import functools, http.server, json, os, shutil, subprocess, sys, tempfile, threading, time

SHOWN = """JSON.stringify([
  document.body.innerText, document.activeElement.outerHTML, String(getSelection()),
  document.querySelector('[aria-label=Mute]').ariaPressed, visualViewport.scale,
])"""


class Chromium:
    """Speaks the DevTools protocol, which Chromium reads from file 3 and answers on file 4."""

    def __init__(self, program, profile, site):
        self.site = site
        self.process = subprocess.Popen(
            ["sh", "-c", 'exec "$@" 3<&0 4>&1 </dev/null >/dev/null 2>&1', "sh", program,
             "--headless", "--no-sandbox", "--remote-debugging-pipe", "--mute-audio",
             f"--user-data-dir={profile}"],
            stdin=subprocess.PIPE, stdout=subprocess.PIPE)

    def call(self, method, session=None, **params):
        request = {"id": 1, "method": method, "params": params}
        if session:
            request["sessionId"] = session
        self.process.stdin.write(json.dumps(request).encode() + b"\0")
        self.process.stdin.flush()
        while True:
            message = bytearray()
            while (byte := self.process.stdout.read(1)) != b"\0":
                assert byte, "Chromium has stopped"
                message += byte
            reply = json.loads(message)
            if "id" in reply:
                assert "error" not in reply, reply
                return reply["result"]


class Page:
    """A first visit, in a window of this width."""

    def __init__(self, chromium, width):
        context = chromium.call("Target.createBrowserContext")
        target = chromium.call("Target.createTarget", url="about:blank", **context)
        session = chromium.call("Target.attachToTarget", flatten=True, **target)["sessionId"]
        self.call = functools.partial(chromium.call, session=session)
        self.close = lambda: chromium.call("Target.disposeBrowserContext", **context)
        self.call("Emulation.setDeviceMetricsOverride",
                  width=width, height=800, deviceScaleFactor=1, mobile=width < 500)
        self.call("Emulation.setTouchEmulationEnabled", enabled=True)
        self.call("Page.navigate", url=chromium.site)
        self.wait_until("document.querySelector('#strike') !== null")
        self.clock = time.time()

    def read(self, script):
        return self.call("Runtime.evaluate", expression=script, returnByValue=True,
                         awaitPromise=True)["result"].get("value")

    def wait_until(self, condition):
        deadline = time.monotonic() + 60
        while not self.read(condition):
            assert time.monotonic() < deadline, f"never true: {condition}"
            time.sleep(0.05)

    def settle(self):
        self.read("""(async () => {
          for (let i = 0; i < 3; i++) await new Promise(requestAnimationFrame)
          await Promise.allSettled(document.getAnimations()
            .filter(it => it.effect.getTiming().iterations < Infinity).map(it => it.finished))
        })()""")

    def place_of(self, label):
        return self.read(f"""{{
          const box = [...document.querySelectorAll('button')]
            .find(it => (it.ariaLabel ?? it.innerText).trim().startsWith({json.dumps(label)}))
            .getBoundingClientRect();
          [box.x + box.width / 2, box.y + box.height / 2]
        }}""")

    def press(self, pointer, place, after, count=1):
        """Presses for 50 ms, `after` seconds from the end of the last press."""
        x, y = place
        for is_down in (True, False):
            self.clock += after if is_down else 0.05
            time.sleep(max(0, self.clock - time.time()))
            if pointer == "finger":
                self.call("Input.dispatchTouchEvent", timestamp=self.clock,
                          type="touchStart" if is_down else "touchEnd",
                          touchPoints=[{"x": x, "y": y}] if is_down else [])
            else:
                self.call("Input.dispatchMouseEvent", timestamp=self.clock, x=x, y=y,
                          type="mousePressed" if is_down else "mouseReleased",
                          pointerType=pointer, button="left", clickCount=count)

    def pause(self):
        self.settle()
        self.clock = time.time()


def open_rules(page):
    page.read("document.querySelector('[aria-label=\"How to play\"]').click()")
    page.settle()
    page.read("document.querySelector('dialog button').scrollIntoView({ block: 'nearest' })")


def rules_over_slider(page):
    """Puts a slider under "To the lawn", as scrolling may on a phone."""
    open_rules(page)
    page.settle()
    x, y = page.place_of("To the lawn")
    assert page.read(f"""{{
      const slider = document.querySelector('input'), box = slider.getBoundingClientRect();
      slider.style.translate = `0 ${{{y} - box.y - box.height / 2}}px`;
      box.left < {x} && {x} < box.right
    }}""")


def play_two_strokes(page):
    for played, shot in enumerate([(64.5, 8, 70, 89), (77, -20, 50, 46)], start=1):
        page.read(f"""document.querySelectorAll('input').forEach((slider, i) => {{
          slider.value = {list(shot)}[i];
          slider.dispatchEvent(new Event('input', {{ bubbles: true }}));
        }})""")
        page.read("document.querySelector('#strike').click()")
        page.wait_until(f"document.querySelectorAll('.score dd')[1].innerText == {played}")


def no_setup(page):
    pass


def outcome(chromium, width, setup, label, pointer, second):
    """What the page shows after a press on a button, and any `second` as (seconds, pixels off)."""
    page = Page(chromium, width)
    setup(page)
    page.pause()
    before = page.read(SHOWN)
    x, y = page.place_of(label)
    page.press(pointer, (x, y), after=0.05)
    if second:
        page.press(pointer, (x + second[1], y), after=second[0], count=2)
    page.pause()
    shown = page.read(SHOWN)
    page.close()
    assert second or shown != before, f"{label} wasn't pressed"
    return shown


def differences(chromium):
    for width, setup, label, pointer, seconds in [
        (390, no_setup, "Mute", "finger", [(0.1, 0), (0.4, 8)]),
        (390, no_setup, "How to play", "finger", [(0.1, 0)]),
        (390, play_two_strokes, "Retake", "finger", [(0.1, 8)]),
        (390, rules_over_slider, "To the lawn", "finger", [(0.1, 8)]),
        (1280, open_rules, "To the lawn", "finger", [(0.1, 0), (0.3, 25)]),
        (1280, open_rules, "To the lawn", "pen", [(0.1, 3)]),

        # A player may have set the mouse to allow a slow double click.
        (1280, no_setup, "How to play", "mouse", [(0.9, 0)]),
        (1280, open_rules, "To the lawn", "mouse", [(0.9, 0)]),
        (390, rules_over_slider, "To the lawn", "mouse", [(0.9, 0)]),
    ]:
        once = outcome(chromium, width, setup, label, pointer, None)
        for second in seconds:
            if outcome(chromium, width, setup, label, pointer, second) != once:
                yield f"{label}, {pointer}, width {width}: a second press at {second} did something"

    # A tap that comes later, or somewhere else, is a press of its own.
    if "Retake (1)" not in outcome(chromium, 390, play_two_strokes, "Retake", "finger", (0.6, 0)):
        yield "a later tap on Retake was dropped"
    if "Drag: " in outcome(chromium, 1280, open_rules, "To the lawn", "finger", (0.1, -200)):
        yield "a quick tap far from To the lawn didn't take hold of a ring"

    # The first click comes while the balls roll, and the second once they've ended the run.
    page = Page(chromium, 1280)
    page.read("document.querySelector('#strike').click()")
    page.pause()
    page.press("mouse", page.place_of("Strike"), after=0.05)
    page.wait_until("document.querySelector('#strike').innerText == 'Play again'")
    page.pause()
    page.press("mouse", page.place_of("Play again"), after=0.6, count=2)
    page.pause()
    if "Play again" not in page.read(SHOWN):
        yield "a double click that began on Strike pressed Play again"


class QuietFiles(http.server.SimpleHTTPRequestHandler):
    def log_message(self, *_):
        pass


def main():
    program = os.environ.get("CHROME_PATH") or shutil.which("chromium")
    assert program, "Chromium isn't on PATH, and CHROME_PATH isn't set"
    files = functools.partial(QuietFiles, directory=os.environ["SITE"])
    server = http.server.ThreadingHTTPServer(("127.0.0.1", 0), files)
    threading.Thread(target=server.serve_forever, daemon=True).start()
    with tempfile.TemporaryDirectory(ignore_cleanup_errors=True) as profile:
        chromium = Chromium(program, profile, f"http://127.0.0.1:{server.server_port}")
        try:
            found = list(differences(chromium))
        finally:
            chromium.process.terminate()
            chromium.process.wait()
    sys.exit("\n".join(found) or None)


main()
