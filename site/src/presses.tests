import test_tabs { css, wait }
import ./helpers { open_muted, place_of, play_like_gardener, readings, score }

with test_tabs

test "a double click on Retake takes back one stroke, and a later click another" {
  set_time_limit(120s)
  tab = open_muted()
  play_like_gardener(tab, :vicarage, 2)
  tab.double_click("Retake (3)")
  expect score(tab) == ["1 of 3", "1", "3"] and tab.is_visible("Retake (2)")
  expect readings(tab) == ["77.0°", "20.0° left", "half roll, 50%", "46%"]
  wait(2s)
  tab.click("Retake (2)")
  expect score(tab) == ["0 of 3", "0", "3"] and tab.is_visible("Retake (1)")
}

test "two separate clicks on Retake, or two presses of R, take back two strokes, however quick" {
  by_key = each(false, true)
  tab = open_muted()
  play_like_gardener(tab, :vicarage, 2)
  for left in [3, 2] {
    if by_key { tab.press("r") } else { tab.click("Retake ({left})") }
  }

  expect score(tab) == ["0 of 3", "0", "3"] and tab.is_visible("Retake (1)")
}

test "a double click on To the lawn leaves the stroke as it was, and a later drag moves a ring" {
  set_time_limit(120s)
  tab = open_muted()
  tab.click("How to play")
  wait(2s)
  tab.double_click("To the lawn")
  expect not tab.is_visible("To the lawn") and tab.count(css(".caption")) == 2
  expect readings(tab) == ["63.0°", "30.0° right", "half roll, 50%", "40%"]

  wait(2s)
  tab.point_at(css(".court"), 246.0, 326.0)
  tab.pointer_down()
  tab.point_at(css(".court"), 276.0, 306.0)
  tab.pointer_up()
  expect place_of(tab, ".guide.red .ring") == "275.7 306.0"
}
