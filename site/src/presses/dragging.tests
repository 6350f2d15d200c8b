import test_tabs { BrowserTab, css }
import ../helpers { line_up, open_game, open_touch_screen, place_of, readings, strike, verdict }
import ../rules/sample_shots { north_split }
import ./steps { point_on_lawn }

with test_tabs

fn pull(tab: BrowserTab, from: (F64, F64), to: (F64, F64)) {
  point_on_lawn(tab, from.0, from.1)
  tab.pointer_down()
  point_on_lawn(tab, to.0, to.1)
  tab.pointer_up()
}

fn ring_is_near(tab: BrowserTab, ball: Str, x: F64, y: F64) -> Bool {
  numbers = place_of(tab, ".guide.{ball} .ring").split(' ').list().filter_map(it => it.to_float())
  numbers[0].is_near(x, 2.0) and numbers[1].is_near(y, 2.0)
}

test "two drags send your ball through the hoop and Red to the next" {
  set_time_limit(120s)
  tab = open_game()
  line_up(tab, north_split)
  expect tab.count(css(".caption")) == 2
  pull(tab, (130.0, 255.1), (360.0, 265.0))
  expect ring_is_near(tab, "red", 360.0, 265.0) and tab.count(css(".caption")) == 0
  pull(tab, (270.0, 392.0), (270.0, 392.0))
  expect ring_is_near(tab, "white", 270.0, 392.0) and ring_is_near(tab, "red", 360.0, 265.0)

  point_on_lawn(tab, 500.0, 500.0)
  expect ring_is_near(tab, "white", 270.0, 392.0)
  strike(tab)
  expect verdict(tab)[0] == "Hoop 1 passed"
}

fn shows_split(tab: BrowserTab) -> Bool {
  readings(tab) == ["0.0°", "30.0° right", "half roll, 50%", "40%"]
    and place_of(tab, ".guide.white .ring") == "230.0 363.7"
    and place_of(tab, ".guide.red .ring") == "130.0 255.1"
}

test "on a phone the page fits, and a finger moves a ring from a distance" {
  set_time_limit(120s)
  tab = open_touch_screen(390, 800)
  line_up(tab, north_split)
  expect not tab.overflows_horizontally(css("html"))
  tab.finger_down(css(".court"), 330.0, 400.0)
  tab.finger_move(css(".court"), 360.0, 380.0)
  tab.finger_up()
  expect ring_is_near(tab, "white", 260.0, 343.7)
}

test "a drag that the browser cancels puts the shot back, and the next drag works" {
  set_time_limit(120s)
  tab = open_touch_screen(390, 800)
  line_up(tab, north_split)

  // These take hold of your ring, Red's ring and your ball.
  for (x, y) in [(230.0, 363.7), (130.0, 255.1), (130.0, 407.0)] {
    tab.finger_down(css(".court"), x, y)
    tab.finger_move(css(".court"), x + 60.0, y - 30.0)
    expect not shows_split(tab) and tab.count(css(".court.dragging")) == 1
    tab.cancel_touch()
    expect shows_split(tab) and tab.count(css(".court.dragging")) == 0
  }
}

test "a second finger on the lawn neither moves the shot nor ends the drag" {
  set_time_limit(120s)
  tab = open_touch_screen(390, 800)
  line_up(tab, north_split)
  tab.finger_down(css(".court"), 230.0, 363.7)
  tab.finger_down(css(".court"), 130.0, 255.1, finger: 2)
  tab.finger_move(css(".court"), 200.0, 200.0, finger: 2)
  tab.finger_up(finger: 2)
  expect ring_is_near(tab, "white", 230.0, 363.7) and ring_is_near(tab, "red", 130.0, 255.1)
  tab.finger_move(css(".court"), 260.0, 343.7)
  expect ring_is_near(tab, "white", 260.0, 343.7)
}

test "a right click on the lawn leaves the shot alone" {
  set_time_limit(120s)
  tab = open_game()
  line_up(tab, north_split)
  point_on_lawn(tab, 300.0, 400.0)
  tab.right_click(css(".court"))
  expect shows_split(tab)
}
