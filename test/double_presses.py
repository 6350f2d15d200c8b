#!/usr/bin/env python3
"""Presses the built page twice in Chromium, with a finger or a mouse, at chosen times.

A page test can't do this, since it keeps its taps half a second apart and its double clicks quick.
Each press here carries its own time, so a slow machine gives the same answers.
"""
import sys

sys.dont_write_bytecode = True
from chromium import Page, check

SHOWN = """JSON.stringify([
  document.body.innerText, document.activeElement.outerHTML, String(getSelection()),
  document.querySelector('[aria-label=Mute]').ariaPressed, visualViewport.scale,
])"""


def open_rules(page):
    page.read("document.querySelector('[aria-label=\"How to play\"]').click()")
    page.settle()
    page.read("document.querySelector('dialog button').scrollIntoView({ block: 'nearest' })")


def rules_over_lawn(page):
    """Puts the lawn under "To the lawn", which is near the bottom of the window."""
    open_rules(page)
    page.settle()
    x, y = page.place_of("To the lawn")
    assert page.read(f"""{{
      const lawn = document.querySelector('.court'), box = lawn.getBoundingClientRect();
      lawn.style.translate = `0 ${{{y} - box.bottom + 60}}px`;
      box.left < {x} - 200 && {x} + 25 < box.right
    }}""")


def rules_over_slider(page):
    """Puts a slider under "To the lawn", as scrolling may on a phone."""
    open_rules(page)
    page.settle()
    x, y = page.place_of("To the lawn")
    assert page.read(f"""{{
      const slider = document.querySelector('input'), box = slider.getBoundingClientRect();
      slider.style.translate = `0 ${{{y} - box.y - box.height / 2}}px`;
      box.left < {x} && {x} < box.right
    }}""")


def play_two_strokes(page):
    for played, shot in enumerate([(64.5, 8, 70, 89), (77, -20, 50, 46)], start=1):
        page.read(f"""document.querySelectorAll('input').forEach((slider, i) => {{
          slider.value = {list(shot)}[i];
          slider.dispatchEvent(new Event('input', {{ bubbles: true }}));
        }})""")
        page.read("document.querySelector('#strike').click()")
        page.wait_until(f"document.querySelectorAll('.score dd')[1].innerText == {played}")


def no_setup(page):
    pass


def outcome(chromium, width, setup, label, pointer, second):
    """What the page shows after a press on a button, and any `second` as (seconds, pixels off)."""
    page = Page(chromium, width)
    setup(page)
    page.pause()
    before = page.read(SHOWN)
    x, y = page.place_of(label)
    page.press(pointer, (x, y), after=0.05)
    if second:
        page.press(pointer, (x + second[1], y), after=second[0], count=2)
    page.pause()
    shown = page.read(SHOWN)
    page.close()
    assert second or shown != before, f"{label} wasn't pressed"
    return shown


def differences(chromium):
    for width, setup, label, pointer, seconds in [
        (390, no_setup, "Mute", "finger", [(0.1, 0), (0.4, 8)]),
        (390, no_setup, "How to play", "finger", [(0.1, 0)]),
        (390, play_two_strokes, "Retake", "finger", [(0.1, 8)]),
        (390, rules_over_slider, "To the lawn", "finger", [(0.1, 8)]),
        (1280, rules_over_lawn, "To the lawn", "finger", [(0.1, 0), (0.3, 25)]),
        (1280, rules_over_lawn, "To the lawn", "pen", [(0.1, 3)]),

        # A player may have set the mouse to allow a slow double click.
        (1280, no_setup, "How to play", "mouse", [(0.9, 0)]),
        (1280, rules_over_lawn, "To the lawn", "mouse", [(0.9, 0)]),
        (390, rules_over_slider, "To the lawn", "mouse", [(0.9, 0)]),
    ]:
        once = outcome(chromium, width, setup, label, pointer, None)
        for second in seconds:
            if outcome(chromium, width, setup, label, pointer, second) != once:
                yield f"{label}, {pointer}, width {width}: a second press at {second} did something"

    # A tap that comes later, or somewhere else, is a press of its own.
    if "Retake (1)" not in outcome(chromium, 390, play_two_strokes, "Retake", "finger", (0.6, 0)):
        yield "a later tap on Retake was dropped"
    if "Drag: " in outcome(chromium, 1280, rules_over_lawn, "To the lawn", "finger", (0.1, -200)):
        yield "a quick tap far from To the lawn didn't take hold of a ring"

    # The first click comes while the balls roll, and the second once they've ended the run.
    page = Page(chromium, 1280)
    page.read("document.querySelector('#strike').click()")
    page.pause()
    page.press("mouse", page.place_of("Strike"), after=0.05)
    page.wait_until("document.querySelector('#strike').innerText == 'Play again'")
    page.pause()
    page.press("mouse", page.place_of("Play again"), after=0.6, count=2)
    page.pause()
    if "Play again" not in page.read(SHOWN):
        yield "a double click that began on Strike pressed Play again"


check(differences)
