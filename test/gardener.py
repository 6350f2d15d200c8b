#!/usr/bin/env python3
"""Asks the built page's gardener in Chromium, where he has a real worker and a real clock."""
import json, sys, time

sys.dont_write_bytecode = True
from chromium import Page, check

SAID = "document.querySelector('.gardener').innerText"
SETTINGS = "[...document.querySelectorAll('input')].map(it => it.value)"

# He's slowest when he finds little or nothing. The second took the longest of 1,237 positions.
CORNER = ("six_hoops", [(350, 15, 90, 0)], "I can find no way on from here.")
DEAD_END = ("six_hoops", [
    (44, 8.5, 100, 54), (49.5, 40, 61, 40), (23, 28.5, 84, 11), (212.5, -37.5, 87, 74),
    (239, 44.5, 96, 7), (13.5, -35.5, 100, 100), (48, 28, 92, 100), (222.5, 45, 84, 93),
    (259, 29, 95, 98),
], "This keeps the run alive, but I see nothing after it.")

# This gives the seconds until he answers, and the longest that the page stood still meanwhile.
TIMED = f"""(async () => {{
  const start = performance.now()
  let last = start, gap = 0
  while ({SAID}.includes('thinking')) {{
    await new Promise(done => setTimeout(done, 10))
    gap = Math.max(gap, performance.now() - last)
    last = performance.now()
  }}
  return [(last - start) / 1000, gap / 1000]
}})()"""


def click(page, label):
    page.read(f"""[...document.querySelectorAll('button')]
      .find(it => it.innerText.trim() == {json.dumps(label)}).click()""")


def practice(chromium, garden, shots):
    page = Page(chromium, 1280)
    page.open_record(garden, shots)
    click(page, "Practice it")
    page.wait_until("document.querySelector('.gardener') !== null")
    return page


def faults(chromium):
    for garden, shots, sentence in [CORNER, DEAD_END]:
        page = practice(chromium, garden, shots)
        click(page, "Ask the gardener")
        seconds, gap = page.read(TIMED)
        print(f"{garden}: he took {seconds:.2f} s, and the page stood still for {gap:.2f} s")
        if page.read(SAID) != sentence:
            yield f"{garden}: he said {page.read(SAID)!r}"
        if not 0 < seconds < 5 or gap > seconds / 2:
            yield f"{garden}: he was slow, held up the page, or wasn't seen to think"
        page.close()

    # He's stopped in the middle of a search, and can then be asked again.
    page = practice(chromium, *DEAD_END[:2])
    click(page, "Ask the gardener")
    page.read("""const slider = document.querySelector('[aria-label=Strength]')
      slider.value = 12
      slider.dispatchEvent(new Event('input', { bubbles: true }))""")
    settings = page.read(SETTINGS)
    time.sleep(5)
    if page.read(SAID) != "" or page.read(SETTINGS) != settings:
        yield "he answered after the stroke was changed"
    click(page, "Ask the gardener")
    page.wait_until(f"{SAID} == {json.dumps(DEAD_END[2])}")


check(faults)
