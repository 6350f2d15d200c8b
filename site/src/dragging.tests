import test_tabs { BrowserTab, css, open_blank_tab, wait }
import ./helpers { line_up, open_muted, place_of, readings, verdict }
import ./rules/shot { Shot }

with test_tabs

// Your ball starts at (130, 407) and would stop at (230, 363.7), and Red at (130, 255.1).
const split = Shot { line: 0.0, aim: 30.0, strength: 40.0, follow_through: 50.0 }

fn point(tab: BrowserTab, x: F64, y: F64) { tab.point_at(css(".court"), x, y) }

fn pull(tab: BrowserTab, from: (F64, F64), to: (F64, F64)) {
  point(tab, from.0, from.1)
  tab.pointer_down()
  point(tab, to.0, to.1)
  tab.pointer_up()
}

fn ring_is_near(tab: BrowserTab, ball: Str, x: F64, y: F64) -> Bool {
  numbers = place_of(tab, ".guide.{ball} .ring").split(' ').list().filter_map(it => it.to_float())
  numbers[0].is_near(x, 2.0) and numbers[1].is_near(y, 2.0)
}

test "two drags send your ball through the hoop and Red to the next" {
  set_time_limit(120s)
  tab = open_muted()
  line_up(tab, split)
  expect tab.count(css(".caption")) == 2
  pull(tab, (130.0, 255.1), (360.0, 265.0))
  expect ring_is_near(tab, "red", 360.0, 265.0) and tab.count(css(".caption")) == 0
  pull(tab, (270.0, 392.0), (270.0, 392.0))
  expect ring_is_near(tab, "white", 270.0, 392.0) and ring_is_near(tab, "red", 360.0, 265.0)

  point(tab, 500.0, 500.0)
  expect ring_is_near(tab, "white", 270.0, 392.0)
  tab.click("Strike")
  wait(4s)
  expect verdict(tab)[0] == "Hoop 1 passed"
}

test "a drag that's still held when the stroke is played doesn't move the next one" {
  set_time_limit(120s)
  tab = open_muted()
  line_up(tab, Shot { line: 93.0, aim: 0.0, strength: 60.0, follow_through: 100.0 })
  point(tab, 295.0, 394.0)
  tab.pointer_down()
  tab.press_in("Strike", "enter")
  wait(4s)
  expect verdict(tab)[0] == "Hoop 1 passed"

  before = readings(tab)
  point(tab, 400.0, 100.0)
  tab.pointer_up()
  expect readings(tab) == before
}

test "on a phone the page fits, and a finger moves a ring from a distance" {
  tab = open_blank_tab()
  tab.add_touch_screen()
  tab.resize(390, 800)
  tab.visit("/")
  expect not tab.overflows_horizontally(css("html"))
  line_up(tab, split)
  tab.finger_down(css(".court"), 330.0, 400.0)
  tab.finger_move(css(".court"), 360.0, 380.0)
  tab.finger_up()
  expect ring_is_near(tab, "white", 260.0, 343.7)
}
