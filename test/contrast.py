#!/usr/bin/env python3
"""Measures the built page's diagram in Chromium's high-contrast themes, which no page test can set."""
import sys

sys.dont_write_bytecode = True
from chromium import Page, check

# Between them these have a full round, hoops not yet passed, a run that ended, every ball borrowed
# or hit, beds and hedges.
RECORDS = {
    "vicarage": [(64.5, 8, 89, 70), (77, -20, 46, 50), (262.5, -20, 89, 5)],
    "rectory": [(61.5, 9, 80, 100), (16.5, 43, 69, 45), (336.5, 14, 72, 60), (0, 0, 10, 0)],
    "rose_garden": [(344, -17, 94, 75), (100, -42, 69, 65), (93, -9, 99, 85), (191.5, -16, 99, 85)],
    "maze": [],
}

# Every shape in the figure, with the contrast that it has and the least that it needs. It's drawn on
# the paper, or if it's a number or a letter, on its disc. Hatching is measured by its own lines.
SHAPES = """{
  const pen = new OffscreenCanvas(1, 1).getContext('2d')
  const lay = (element, paint) => {
    const color = getComputedStyle(element)[paint]
    pen.globalAlpha = CSS.supports('color', color) ? 1 : 0
    for (let it = element; it; it = it.parentElement) pen.globalAlpha *= getComputedStyle(it).opacity
    pen.fillStyle = color
    pen.fillRect(0, 0, 1, 1)
    const [r, g, b] = [...pen.getImageData(0, 0, 1, 1).data].map(it => it / 255)
      .map(it => it <= 0.04045 ? it / 12.92 : ((it + 0.055) / 1.055) ** 2.4)
    return 0.2126 * r + 0.7152 * g + 0.0722 * b + 0.05
  }
  const contrast = (shape, paint) => {
    let under = lay(document.querySelector('figure'), 'backgroundColor')
    if (shape.matches('circle + text')) under = lay(shape.previousElementSibling, 'fill')
    const over = lay(shape, paint)
    return Math.max(over / under, under / over)
  };
  [...document.querySelectorAll('figure svg :not(g, defs, pattern, .hedge)')].map(shape => [
    `${shape.tagName} of .${shape.closest('[class]').classList.value.replaceAll(' ', '.')}`,
    contrast(shape, getComputedStyle(shape).stroke == 'none' ? 'fill' : 'stroke'),
    shape.matches('text, .frame, .hoop *, .white *') ? 4.5 : 3,
  ])
}"""

# The colors of my ball's line and of the other balls' rims.
INKS = """['.key .white polyline', '.disc.red circle', '.disc.yellow circle', '.disc.blue circle']
  .map(it => document.querySelector(it)).filter(Boolean).map(it => getComputedStyle(it).stroke)"""


def faults(chromium):
    for scheme in ["dark", "light"]:
        page = Page(chromium, 1280)
        page.call("Emulation.setEmulatedMedia", features=[
            {"name": "forced-colors", "value": "active"},
            {"name": "prefers-color-scheme", "value": scheme},
        ])
        for garden, shots in RECORDS.items():
            page.open_record(garden, shots)
            assert page.read("document.querySelectorAll('.number').length") == len(shots)
            yield from sorted({
                f"{scheme}, {garden}: the {name} has a contrast of {contrast:.1f}"
                for name, contrast, least in page.read(SHAPES) if contrast < least
            })
            inks = page.read(INKS)
            if len(set(inks)) < len(inks):
                yield f"{scheme}, {garden}: two balls have the same ink"
        page.close()


check(faults)
