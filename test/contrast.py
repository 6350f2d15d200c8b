#!/usr/bin/env python3
"""Measures the built page's diagram in Chromium's high-contrast themes, which no page test can set."""
import json, sys

sys.dont_write_bytecode = True
from chromium import Page, check

ROUND = [(64.5, 8, 89, 70), (77, -20, 46, 50), (262.5, -20, 89, 5)]

# Each shape that a selector finds, as its contrast with what it's drawn on. That's the paper, or for
# a number or a letter, its disc.
CONTRASTS = """(selector, paint) => {
  const pen = new OffscreenCanvas(1, 1).getContext('2d')
  const lay = (element, property) => {
    pen.globalAlpha = 1
    for (let it = element; it; it = it.parentElement) pen.globalAlpha *= getComputedStyle(it).opacity
    pen.fillStyle = getComputedStyle(element)[property]
    pen.fillRect(0, 0, 1, 1)
    const [r, g, b] = [...pen.getImageData(0, 0, 1, 1).data].map(it => it / 255)
      .map(it => it <= 0.04045 ? it / 12.92 : ((it + 0.055) / 1.055) ** 2.4)
    return 0.2126 * r + 0.7152 * g + 0.0722 * b + 0.05
  }
  return [...document.querySelectorAll(selector)].map(shape => {
    let under = lay(document.querySelector('figure'), 'backgroundColor')
    if (shape.matches('circle + text')) under = lay(shape.previousElementSibling, 'fill')
    const over = lay(shape, paint)
    return Math.max(over / under, under / over)
  })
}"""

# What's drawn, which of its paints shows it, and the least contrast that it needs.
MARKS = [
    (".diagram .arrow.white polyline", "stroke", 4.5),
    (".hoop path:not(.point)", "stroke", 4.5),
    (".hoop .point, .hoop text", "fill", 4.5),
    (".frame", "stroke", 4.5),
    (".key .white polyline", "stroke", 4.5),
    (".number text, .disc text", "fill", 4.5),
    (".arrow.red polyline", "stroke", 3),
]


def open_diagram(chromium, scheme, garden, shots):
    page = Page(chromium, 1280)
    page.call("Emulation.setEmulatedMedia", features=[
        {"name": "forced-colors", "value": "active"},
        {"name": "prefers-color-scheme", "value": scheme},
    ])
    page.open_record(garden, shots)
    return page


def faults(chromium):
    for scheme in ["dark", "light"]:
        page = open_diagram(chromium, scheme, "vicarage", ROUND)
        for selector, paint, least in MARKS:
            worst = min(page.read(f"({CONTRASTS})({json.dumps(selector)}, '{paint}')"))
            if worst < least:
                yield f"{scheme}: {selector} has a contrast of {worst:.1f}"
        page.close()


check(faults)
