import test_tabs { BrowserTab, css, wait }
import ./helpers {
  forecast, line_up, lined_up, open_touch_screen, play, readings, score, sliders, verdict,
}
import ./rules/sample_shots { hoop_one, hoop_two }

with test_tabs

fn ask_gardener(tab: BrowserTab) {
  tab.press("p")
  tab.press("g")
  wait(1s)
}

fn buy_stroke(tab: BrowserTab) {
  ask_gardener(tab)
  tab.click("Use this stroke")
  wait(1s)
}

fn shows_hoop_one(tab: BrowserTab) -> Bool {
  lined_up(tab) == hoop_one and readings(tab) == ["64.5°", "8.0° right", "half roll, 70%", "89%"]
}

// `part` is how far along the track the finger is, and `rise` how many pixels above it.
fn land(tab: BrowserTab, slider: Str, part: F64) {
  tab.finger_down(slider, tab.bounding_box(slider).width * part, 12.0)
}

fn move_to(tab: BrowserTab, slider: Str, part: F64, rise: F64 = 0.0) {
  tab.finger_move(slider, tab.bounding_box(slider).width * part, 12.0 - rise)
}

fn page_top(tab: BrowserTab) -> F64 { tab.bounding_box(css("main")).y }

fn scroll_from(tab: BrowserTab, slider: Str, part: F64) {
  land(tab, slider, part)
  top = page_top(tab)
  move_to(tab, slider, part, rise: 60.0)
  tab.finger_up()
  expect page_top(tab) < top
}

test "a swipe up from each slider scrolls a phone, and leaves the stroke that I bought" {
  set_time_limit(120s)
  tab = open_touch_screen(390, 844)
  buy_stroke(tab)
  for slider in sliders {
    scroll_from(tab, slider, 0.3)
    expect shows_hoop_one(tab)
  }

  tab.reload()
  expect shows_hoop_one(tab) and tab.is_visible("Retake (2)")
}

test "in practice it leaves the gardener's stroke, his words and the forecast" {
  set_time_limit(120s)
  tab = open_touch_screen(390, 844)
  ask_gardener(tab)
  for slider in sliders {
    scroll_from(tab, slider, 0.3)
    expect shows_hoop_one(tab) and forecast(tab)[0] == "Would pass hoop 1"
    expect tab.is_visible("This keeps the run alive, and I see a stroke after it.")
  }
}

test "in an older tab it leaves the run that I've played in the other" {
  set_time_limit(120s)
  (first, second) = (open_touch_screen(390, 844), open_touch_screen(1280, 800))
  play(second, hoop_one)
  play(second, hoop_two)
  scroll_from(first, "Placement", 0.7)
  second.reload()
  expect score(second) == ["2 of 3", "2", "3"]
}

test "a tap on a track, or a slide along it, sets the slider, and that's kept" {
  set_time_limit(120s)
  tab = open_touch_screen(390, 844)
  tab.type("Follow-through", "70")
  tab.tap("Follow-through")
  land(tab, "Strength", 0.34)
  move_to(tab, "Strength", 1.04)
  expect readings(tab)[3] == "100%"
  tab.finger_up()
  set = lined_up(tab)
  expect set.follow_through.is_near(50.0, 2.0) and set.strength == 100.0
  tab.reload()
  expect lined_up(tab) == set
}

test "a slide that ends where the thumb began leaves it there" {
  set_time_limit(120s)
  tab = open_touch_screen(390, 844)
  tab.type("Strength", "100")
  land(tab, "Strength", 0.93)
  move_to(tab, "Strength", 1.04)
  tab.finger_up()
  expect readings(tab)[3] == "100%"
}

test "in the middle of a slide, the gardener is silent and Strike plays the stroke that's forecast" {
  set_time_limit(120s)
  tab = open_touch_screen(1280, 800)
  ask_gardener(tab)
  land(tab, "Strength", 0.8)
  move_to(tab, "Strength", 0.0)
  expect forecast(tab)[0] == "Would end the run" and tab.texts(css(".gardener")) == [""]
  if each(true, false) { tab.press("s") } else { tab.click("Strike") }
  wait(4s)
  tab.finger_up()
  expect verdict(tab)[0] == "The run is over"

  // The finger lifted from a slider that was disabled, which mustn't go on waiting for it.
  tab.press("r")
  tab.press_in("Strength", "right")
  expect lined_up(tab).strength == 10.5
}

test "a slide that the browser cancels changes nothing, and the keys then work the slider" {
  set_time_limit(120s)
  tab = open_touch_screen(390, 844)
  buy_stroke(tab)
  land(tab, "Strength", 0.8)
  move_to(tab, "Strength", 0.3)
  expect not shows_hoop_one(tab)
  tab.cancel_touch()
  expect shows_hoop_one(tab)
  tab.press_in("Strength", "right")
  tab.reload()
  expect lined_up(tab).strength == 89.5
}

// Which way a finger goes, in pixels. The slanting ones are either side of where the browser takes
// over, and right on it.
const swipes: List<(F64, F64)> = [
  (0.0, -80.0), (0.0, 80.0), (60.0, -64.0), (64.0, -64.0), (-64.0, 64.0), (64.0, -60.0),
]

test "wherever a touch lands and whichever way it goes, if it scrolls then nothing changes" {
  set_time_limit(120s)
  (target, is_practice) = (
    each([css(".court"), css(".slider:first-child .reading"), "Strike"] + sliders),
    each(false, true),
  )
  is_lawn = target == css(".court")
  y = if is_lawn { 400.0 } else { 12.0 }
  tab = open_touch_screen(390, 844)
  buy_stroke(tab)

  // Even writing back what this tab had kept would replace another tab's run.
  newer = "another tab's run"
  var scrolls = 0
  for (across, down) in swipes {
    if is_practice { ask_gardener(tab) } else if not shows_hoop_one(tab) { line_up(tab, hoop_one) }
    tab.store(:local, "run/vicarage", newer)
    tab.scroll_by(css("html"), 0.0, tab.bounding_box(target).y - 100.0)
    before = tab.screen()
    tab.finger_down(target, 100.0, y)
    top = page_top(tab)
    tab.finger_move(target, 100.0 + across, y + down)
    tab.finger_up()
    if page_top(tab) != top {
      scrolls += 1
      expect tab.screen() == before and shows_hoop_one(tab)
      expect tab.stored(:local, "run/vicarage") == newer
    }

    if is_practice { tab.press("p") }
  }

  expect (scrolls == 0) == is_lawn
}

test "nor does a second finger that lands on a slider or the lawn while the first is scrolling" {
  set_time_limit(120s)
  tab = open_touch_screen(390, 844)
  buy_stroke(tab)
  tab.finger_down(css(".verdict"), 100.0, 80.0, finger: 2)
  tab.finger_move(css(".verdict"), 100.0, 0.0, finger: 2)
  expect page_top(tab) < 0.0
  (target, y) = each(("Placement", 12.0), (css(".court"), 400.0))
  tab.finger_down(target, 100.0, y)
  tab.finger_move(target, 200.0, y - 20.0)
  tab.finger_up()
  tab.finger_up(finger: 2)
  expect shows_hoop_one(tab)
}

test "a finger that's on a slider as practice ends leaves my run alone, and the next one sets it" {
  set_time_limit(120s)
  slider = each(sliders)
  tab = open_touch_screen(1280, 800)
  buy_stroke(tab)
  tab.tap("Practice")
  wait(1s)
  land(tab, slider, 0.8)
  move_to(tab, slider, 0.45)
  expect not shows_hoop_one(tab)
  tab.press("p")
  move_to(tab, slider, 0.457)
  tab.finger_up()
  for _ in 0..2 {
    expect shows_hoop_one(tab) and tab.is_visible("Retake (2)")
    tab.reload()
  }

  tab.press("s")
  wait(4s)
  expect verdict(tab)[0] == "Hoop 1 passed"

  tab.press("p")
  land(tab, slider, 0.8)
  tab.press("p")
  tab.finger_up()
  before = tab.value(slider)
  land(tab, slider, 0.97)
  tab.finger_up()
  expect tab.value(slider) != before
}

type Away = practicing | practicing_until_click | rolling_in_practice | watching

fn go_away(tab: BrowserTab, away: Away) {
  if away == :watching {
    tab.press_in("Watch the gardener's round", "enter")
  } else {
    tab.press("p")
  }

  if away == :rolling_in_practice { tab.press("s") }
}

fn come_back(tab: BrowserTab, away: Away) {
  match away {
    :practicing | :rolling_in_practice => tab.press("p")
    :practicing_until_click => tab.click("Back to my run")
    :watching => tab.press_in("Stop watching", "enter")
  }
}

test "no touch that began in practice or a replay changes my run, whatever it's on" {
  set_time_limit(120s)
  (away, width) = (each(Away.all), each(1280, 390))
  tab = open_touch_screen(width, 1400)
  play(tab, hoop_one)
  (shown, kept) = (tab.texts(css(".game")), tab.stored(:local, "run/vicarage"))

  // The buttons come from the page, so one that's added later is tried too.
  go_away(tab, away)
  buttons = tab.texts(css(".game button"))
  come_back(tab, away)
  touches = buttons.map(it => (it, false))
    + [css(".court"), "Strength"].flat_map(it => [(it, false), (it, true)])

  for (target, does_slide) in touches {
    go_away(tab, away)

    // A step refuses a target that's disabled, but a finger can land on one.
    (box, main) = (tab.bounding_box(target), tab.bounding_box(css("main")))
    (x, y) = (box.x - main.x + 40.0, box.y - main.y + 12.0)
    tab.finger_down(css("main"), x, y)
    come_back(tab, away)
    if does_slide { tab.finger_move(css("main"), x + 160.0, y) }
    tab.finger_up()
    expect tab.texts(css(".game")) == shown and tab.stored(:local, "run/vicarage") == kept
  }
}
