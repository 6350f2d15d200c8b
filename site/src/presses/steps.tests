// The steps that the tests of presses have in common.
import test_tabs { BrowserTab, css, wait }
import ../helpers { lined_up, readings }
import ../rules/sample_shots { hoop_one }

pub fn point_on_lawn(tab: BrowserTab, x: F64, y: F64) { tab.point_at(css(".court"), x, y) }

// `part` is how far along the track the finger is, and `rise` how many pixels above it.
pub fn touch_slider(tab: BrowserTab, slider: Str, part: F64) {
  tab.finger_down(slider, tab.bounding_box(slider).width * part, 12.0)
}

pub fn slide_to(tab: BrowserTab, slider: Str, part: F64, rise: F64 = 0.0) {
  tab.finger_move(slider, tab.bounding_box(slider).width * part, 12.0 - rise)
}

pub fn ask_in_practice(tab: BrowserTab) {
  tab.press("p")
  tab.press("g")
  wait(1s)
}

// At the Vicarage's start, this lines up `hoop_one` in my run, for a retake.
pub fn buy_stroke(tab: BrowserTab) {
  ask_in_practice(tab)
  tab.click("Use this stroke")
  wait(1s)
}

pub fn shows_hoop_one(tab: BrowserTab) -> Bool {
  lined_up(tab) == hoop_one and readings(tab) == ["64.5°", "8.0° right", "half roll, 70%", "89%"]
}
