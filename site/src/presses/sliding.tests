import test_tabs { BrowserTab, css, wait }
import ../helpers {
  forecast, line_up, lined_up, open_touch_screen, play, readings, score, sliders, verdict,
}
import ../rules/sample_shots { hoop_one, hoop_two, to_the_boards }
import ./steps { ask_in_practice, buy_stroke, shows_hoop_one, slide_to, touch_slider }

with test_tabs

fn page_top(tab: BrowserTab) -> F64 { tab.bounding_box(css("main")).y }

fn scroll_from(tab: BrowserTab, slider: Str, part: F64) {
  touch_slider(tab, slider, part)
  top = page_top(tab)
  slide_to(tab, slider, part, rise: 60.0)
  tab.finger_up()
  expect page_top(tab) < top
}

test "a swipe up from each slider scrolls a phone, and leaves the stroke that I bought" {
  set_time_limit(120s)
  tab = open_touch_screen(390, 844)
  buy_stroke(tab)
  for slider in sliders {
    scroll_from(tab, slider, 0.3)
    expect shows_hoop_one(tab)
  }

  tab.reload()
  expect shows_hoop_one(tab) and tab.is_visible("Retake (2)")
}

test "a swipe from a slider in practice leaves the gardener's stroke, his words and the forecast" {
  set_time_limit(120s)
  tab = open_touch_screen(390, 844)
  ask_in_practice(tab)
  for slider in sliders {
    scroll_from(tab, slider, 0.3)
    expect shows_hoop_one(tab) and forecast(tab)[0] == "Would pass hoop 1"
    expect tab.is_visible("This keeps the run alive, and I see a stroke after it.")
  }
}

test "a swipe from a slider in an older tab leaves the run that I've played in the other" {
  set_time_limit(120s)
  (first, second) = (open_touch_screen(390, 844), open_touch_screen(1280, 800))
  play(second, hoop_one)
  play(second, hoop_two)
  scroll_from(first, "Placement", 0.7)
  second.reload()
  expect score(second) == ["2 of 3", "2", "3"]
}

test "a tap on a track, or a slide along it, sets the slider, and that's kept" {
  set_time_limit(120s)
  tab = open_touch_screen(390, 844)
  tab.type("Follow-through", "70")
  tab.tap("Follow-through")
  touch_slider(tab, "Strength", 0.34)
  slide_to(tab, "Strength", 1.04)
  expect readings(tab)[3] == "100%"
  tab.finger_up()
  set = lined_up(tab)
  expect set.follow_through.is_near(50.0, 2.0) and set.strength == 100.0
  tab.reload()
  expect lined_up(tab) == set
}

test "a slide that ends where the thumb began leaves it there" {
  set_time_limit(120s)
  tab = open_touch_screen(390, 844)
  tab.type("Strength", "100")
  touch_slider(tab, "Strength", 0.93)
  slide_to(tab, "Strength", 1.04)
  tab.finger_up()
  expect readings(tab)[3] == "100%"
}

test "in the middle of a slide, the gardener is silent and Strike plays the stroke that's forecast" {
  set_time_limit(120s)
  tab = open_touch_screen(1280, 800)
  ask_in_practice(tab)
  touch_slider(tab, "Strength", 0.8)
  slide_to(tab, "Strength", 0.0)
  expect forecast(tab)[0] == "Would end the run" and tab.texts(css(".gardener")) == [""]
  if each(true, false) { tab.press("s") } else { tab.click("Strike") }
  wait(4s)
  tab.finger_up()
  expect verdict(tab)[0] == "The run is over"

  // The finger lifted from a slider that was disabled, which mustn't go on waiting for it.
  tab.press("r")
  tab.press_in("Strength", "right")
  expect lined_up(tab).strength == 10.5
}

test "a slide that the browser cancels changes nothing, and the keys then work the slider" {
  set_time_limit(120s)
  tab = open_touch_screen(390, 844)
  buy_stroke(tab)
  touch_slider(tab, "Strength", 0.8)
  slide_to(tab, "Strength", 0.3)
  expect not shows_hoop_one(tab)
  tab.cancel_touch()
  expect shows_hoop_one(tab)
  tab.press_in("Strength", "right")
  tab.reload()
  expect lined_up(tab).strength == 89.5
}

test "a cancelled slide in practice brings back the gardener's stroke, words and forecast" {
  set_time_limit(120s)
  tab = open_touch_screen(390, 844)
  tab.click("Practice")
  tab.click("Ask the gardener")
  wait(1s)
  touch_slider(tab, "Strength", 0.8)
  slide_to(tab, "Strength", -0.04)
  expect readings(tab)[3] == "10%" and forecast(tab)[0] == "Would end the run"
  expect tab.texts(css(".gardener")) == [""]
  tab.cancel_touch()
  expect shows_hoop_one(tab) and forecast(tab)[0] == "Would pass hoop 1"
  expect tab.texts(css(".gardener")) == ["This keeps the run alive, and I see a stroke after it."]
}

test "in the middle of a slide, Use this stroke goes by the stroke that's showing" {
  set_time_limit(120s)
  tab = open_touch_screen(1280, 800)
  play(tab, to_the_boards)
  tab.press("p")
  expect tab.is_enabled("Use this stroke")
  touch_slider(tab, "Placement", 0.5)
  slide_to(tab, "Placement", -0.04)
  expect lined_up(tab).line == 0.0 and tab.is_disabled("Use this stroke")
  tab.cancel_touch()
  expect tab.is_enabled("Use this stroke")
}

// Which way a finger goes, in pixels. The slanting ones are either side of where the browser takes
// over, and right on it.
const swipes: List<(F64, F64)> = [
  (0.0, -80.0), (0.0, 80.0), (60.0, -64.0), (64.0, -64.0), (-64.0, 64.0), (64.0, -60.0),
]

test "wherever a touch lands and whichever way it goes, if it scrolls then nothing changes" {
  set_time_limit(120s)
  (target, is_practice) = (
    each([css(".court"), css(".slider:first-child .reading"), "Strike"] + sliders),
    each(false, true),
  )
  is_lawn = target == css(".court")
  y = if is_lawn { 400.0 } else { 12.0 }
  tab = open_touch_screen(390, 844)
  buy_stroke(tab)

  // Even writing back what this tab had kept would replace another tab's run.
  newer = "another tab's run"
  var scrolls = 0
  for (across, down) in swipes {
    if is_practice {
      ask_in_practice(tab)
    } else if not shows_hoop_one(tab) {
      line_up(tab, hoop_one)
    }

    tab.store(:local, "run/vicarage", newer)
    tab.scroll_by(css("html"), 0.0, tab.bounding_box(target).y - 100.0)
    before = tab.screen()
    tab.finger_down(target, 100.0, y)
    top = page_top(tab)
    tab.finger_move(target, 100.0 + across, y + down)
    tab.finger_up()
    if page_top(tab) != top {
      scrolls += 1
      expect tab.screen() == before and shows_hoop_one(tab)
      expect tab.stored(:local, "run/vicarage") == newer
    }

    if is_practice { tab.press("p") }
  }

  expect (scrolls == 0) == is_lawn
}

test "a second finger on a slider or the lawn changes no stroke while the first is scrolling" {
  set_time_limit(120s)
  tab = open_touch_screen(390, 844)
  buy_stroke(tab)
  tab.finger_down(css(".verdict"), 100.0, 80.0, finger: 2)
  tab.finger_move(css(".verdict"), 100.0, 0.0, finger: 2)
  expect page_top(tab) < 0.0
  (target, y) = each(("Placement", 12.0), (css(".court"), 400.0))
  tab.finger_down(target, 100.0, y)
  tab.finger_move(target, 200.0, y - 20.0)
  tab.finger_up()
  tab.finger_up(finger: 2)
  expect shows_hoop_one(tab)
}
