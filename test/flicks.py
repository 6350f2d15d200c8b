#!/usr/bin/env python3
"""Flicks the built page in Chromium, and stops it gliding with a finger that lands on a slider.

A page test can't do this, since its page stops as soon as a finger lifts.
"""
import sys, time

sys.dont_write_bytecode = True
from chromium import Page, check

STROKE = """JSON.stringify([
  [...document.querySelectorAll('.slider')].map(it => [it.innerText, it.control.value]),
  localStorage.getItem('run/vicarage'),
])"""

# The slider is pinned, so that the finger can't miss it. A browser won't let a page cancel the touch
# that stops a glide, which is how this knows that it came in time.
SETUP = """{
  document.querySelector('input').style = 'position: fixed; top: 100px; width: 300px; z-index: 1'
  addEventListener('touchstart', event => window.was_gliding = !event.cancelable)
}"""


def flick(page):
    page.pause()
    for step, kind in enumerate(["touchStart"] + ["touchMove"] * 6 + ["touchEnd"]):
        page.clock += 0.01
        time.sleep(max(0, page.clock - time.time()))
        page.call("Input.dispatchTouchEvent", type=kind, timestamp=page.clock,
                  touchPoints=[] if kind == "touchEnd" else [{"x": 200, "y": 650 - 25 * step}])


def faults(chromium):
    for _ in range(10):
        page = Page(chromium, 390)
        page.read(SETUP)
        before = page.read(STROKE)
        flick(page)
        page.press("finger", (250, 112), after=0.03)
        page.pause()
        if page.read("was_gliding"):
            break
        page.close()
    else:
        yield "the page never glided"
        return

    if page.read(STROKE) != before:
        yield "the touch that stopped the page changed the stroke"
    page.press("finger", (200, 112), after=1)
    page.pause()
    if page.read(STROKE) == before:
        yield "a tap on the page at rest didn't set the slider"


check(faults)
