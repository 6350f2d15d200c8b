import test_tabs { BrowserTab, css, wait }
import ../helpers {
  is_practice, line_up, lined_up, open_game, open_touch_screen, play, readings, score, sliders,
  verdict,
}
import ../rules/sample_shots { both_through_hoop, hoop_one, north_split, stroke }
import ./steps { buy_stroke, point_on_lawn, shows_hoop_one, slide_to, touch_slider }

with test_tabs

test "a drag that's still held when the stroke is played doesn't move the next one" {
  set_time_limit(120s)
  tab = open_game()
  line_up(tab, both_through_hoop)
  point_on_lawn(tab, 295.0, 394.0)
  tab.pointer_down()
  tab.press_in("Strike", "enter")
  wait(4s)
  expect verdict(tab)[0] == "Hoop 1 passed"

  before = readings(tab)
  point_on_lawn(tab, 400.0, 100.0)
  tab.pointer_up()
  expect readings(tab) == before
}

test "a drag that's cancelled after its stroke was played doesn't touch the next one" {
  set_time_limit(120s)
  tab = open_touch_screen(390, 800)
  line_up(tab, both_through_hoop)
  tab.finger_down(css(".court"), 295.0, 394.0)
  tab.press_in("Strike", "enter")
  wait(4s)
  expect verdict(tab)[0] == "Hoop 1 passed"

  line_up(tab, north_split)
  before = readings(tab)
  tab.cancel_touch()
  expect readings(tab) == before
}

test "a drag that's held as practice ends doesn't move my run's stroke" {
  set_time_limit(120s)
  tab = open_game()
  before = lined_up(tab)
  tab.press("p")
  point_on_lawn(tab, 300.0, 300.0)
  tab.pointer_down()
  expect lined_up(tab) != before
  tab.press("p")
  point_on_lawn(tab, 400.0, 100.0)
  tab.pointer_up()
  expect not is_practice(tab) and lined_up(tab) == before
}

test "a mouse that holds a slider as its stroke is played doesn't change the next one" {
  set_time_limit(120s)
  tab = open_game()
  line_up(tab, stroke(64.5, 8.0, 50.0, 70.0))
  width = tab.bounding_box("Strength").width
  tab.point_at("Strength", width / 2.0, 10.0)
  tab.pointer_down()

  // Where 89 lies depends on how wide the browser draws the thumb.
  var x = width * 0.8
  while lined_up(tab).strength < 89.0 and x < width {
    x += 1.0
    tab.point_at("Strength", x, 10.0)
  }

  expect lined_up(tab) == hoop_one
  tab.press("s")
  wait(4s)
  expect verdict(tab)[0] == "Hoop 1 passed"
  tab.point_at("Strength", 0.0, 10.0)
  tab.pointer_up()
  expect lined_up(tab) == stroke(333.0, 30.0, 40.0, 50.0)
}

test "a mouse that holds a slider as practice ends doesn't change my run's stroke, in any layout" {
  set_time_limit(120s)
  tab = open_game(size: each((1280, 800), (390, 844), (740, 360)))
  before = lined_up(tab)
  tab.press("p")
  tab.point_at("Strength", 200.0, 10.0)
  tab.pointer_down()
  expect lined_up(tab) != before
  tab.press("p")
  tab.point_at("Strength", 120.0, 10.0)
  tab.pointer_up()
  expect not is_practice(tab) and lined_up(tab) == before
  tab.press_in("Strength", "right")
  expect lined_up(tab).strength == before.strength + 0.5
}

test "a finger that's on a slider as practice ends leaves my run alone, and the next one sets it" {
  set_time_limit(120s)
  slider = each(sliders)
  tab = open_touch_screen(1280, 800)
  buy_stroke(tab)
  tab.tap("Practice")
  wait(1s)
  touch_slider(tab, slider, 0.8)
  slide_to(tab, slider, 0.45)
  expect not shows_hoop_one(tab)
  tab.press("p")
  slide_to(tab, slider, 0.457)
  tab.finger_up()
  for _ in 0..2 {
    expect shows_hoop_one(tab) and tab.is_visible("Retake (2)")
    tab.reload()
  }

  tab.press("s")
  wait(4s)
  expect verdict(tab)[0] == "Hoop 1 passed"

  tab.press("p")
  touch_slider(tab, slider, 0.8)
  tab.press("p")
  tab.finger_up()
  before = tab.value(slider)
  touch_slider(tab, slider, 0.97)
  tab.finger_up()
  expect tab.value(slider) != before
}

type Away = practicing | practicing_until_click | rolling_in_practice | watching

fn go_away(tab: BrowserTab, away: Away) {
  if away == :watching {
    tab.press_in("Watch the gardener's round", "enter")
  } else {
    tab.press("p")
  }

  if away == :rolling_in_practice { tab.press("s") }
}

fn come_back(tab: BrowserTab, away: Away) {
  match away {
    :practicing | :rolling_in_practice => tab.press("p")
    :practicing_until_click => tab.click("Back to my run")
    :watching => tab.press_in("Stop watching", "enter")
  }
}

test "no touch that began in practice or a replay changes my run, whatever it's on" {
  set_time_limit(120s)
  (away, width) = (each(Away.all), each(1280, 390))
  tab = open_touch_screen(width, 1400)
  play(tab, hoop_one)
  (shown, kept) = (tab.texts(css(".game")), tab.stored(:local, "run/vicarage"))

  // The buttons come from the page, so one that's added later is tried too.
  go_away(tab, away)
  buttons = tab.texts(css(".game button"))
  come_back(tab, away)
  touches = buttons.map(it => (it, false))
    + [css(".court"), "Strength"].flat_map(it => [(it, false), (it, true)])

  for (target, does_slide) in touches {
    go_away(tab, away)

    // A step refuses a target that's disabled, but a finger can land on one.
    (box, main) = (tab.bounding_box(target), tab.bounding_box(css("main")))
    (x, y) = (box.x - main.x + 40.0, box.y - main.y + 12.0)
    tab.finger_down(css("main"), x, y)
    come_back(tab, away)
    if does_slide { tab.finger_move(css("main"), x + 160.0, y) }
    tab.finger_up()
    expect tab.texts(css(".game")) == shown and tab.stored(:local, "run/vicarage") == kept
  }
}

// README.md gives this as a limit.
test "a mouse that's held on Strike or Undo as P ends practice clicks the button in my run" {
  set_time_limit(120s)
  (held, let_go_on, strokes) = each(("Strike", "Strike", "2"), ("Undo", "Retake (3)", "0"))
  tab = open_game()
  play(tab, hoop_one)
  tab.press("p")
  tab.hover(held)
  tab.pointer_down()
  tab.press("p")
  tab.point_at(let_go_on, 20.0, 10.0)
  tab.pointer_up()
  wait(4s)
  expect not is_practice(tab) and score(tab)[1] == strokes
}
