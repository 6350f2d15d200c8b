import test_tabs { BrowserTab, css, wait }
import ../helpers { line_up, open_game, place_of, play, play_like_gardener, readings, score }
import ../rules/sample_shots { both_through_hoop, feeble_tap }

with test_tabs

test "a double click on Strike plays one stroke" {
  set_time_limit(120s)
  tab = open_game()
  line_up(tab, both_through_hoop)
  tab.double_click("Strike")
  wait(8s)
  expect score(tab) == ["1 of 3", "1", "3"]
}

test "a double click on Play again doesn't play the first stroke too" {
  set_time_limit(120s)
  tab = open_game()
  play(tab, feeble_tap)
  tab.double_click("Play again")
  wait(4s)
  expect score(tab) == ["0 of 3", "0", "3"]
}

test "a double click on Retake takes back one stroke, and a later click another" {
  set_time_limit(120s)
  tab = open_game()
  play_like_gardener(tab, :vicarage, 2)
  tab.double_click("Retake (3)")
  expect score(tab) == ["1 of 3", "1", "3"] and tab.is_visible("Retake (2)")
  expect readings(tab) == ["77.0°", "20.0° left", "half roll, 50%", "46%"]
  wait(2s)
  tab.click("Retake (2)")
  expect score(tab) == ["0 of 3", "0", "3"] and tab.is_visible("Retake (1)")
}

test "two separate clicks on Retake, or two presses of R, take back two strokes, however quick" {
  by_key = each(false, true)
  tab = open_game()
  play_like_gardener(tab, :vicarage, 2)
  for left in [3, 2] {
    if by_key { tab.press("r") } else { tab.click("Retake ({left})") }
  }

  expect score(tab) == ["0 of 3", "0", "3"] and tab.is_visible("Retake (1)")
}

test "a double click on To the lawn leaves the stroke as it was, and a later drag moves a ring" {
  set_time_limit(120s)
  tab = open_game()
  tab.click("How to play")
  wait(2s)
  tab.double_click("To the lawn")
  expect not tab.is_visible("To the lawn") and tab.count(css(".caption")) == 2
  expect readings(tab) == ["63.0°", "30.0° right", "half roll, 50%", "40%"]

  wait(2s)
  tab.point_at(css(".court"), 246.0, 326.0)
  tab.pointer_down()
  tab.point_at(css(".court"), 276.0, 306.0)
  tab.pointer_up()
  expect place_of(tab, ".guide.red .ring") == "275.7 306.0"
}

// Every button on the page, and the shade round the rules, which closes them as a button does.
table Control | target: Text {
  rules       | "How to play"
  lawn        | "To the lawn"
  shade       | css("dialog")
  mute        | "Mute"
  garden      | css(".gardens [role=tab]:nth-child(2)")
  strike      | "Strike"
  play_again  | "Play again"
  retake      | "Retake (3)"
  start_over  | "Start over"
  onward      | "Next: Rectory"
  replay      | "Replay it on the lawn"
  gardener    | "Watch the gardener's round"
  stop        | "Stop watching"
  practice    | "Practice"
  practice_it | "Practice it"
  undo        | "Undo"
  ask         | "Ask the gardener"
  use_stroke  | "Use this stroke"
  back        | "Back to my run"
}

fn make_pressable(tab: BrowserTab, control: Control) {
  match control {
    :lawn | :shade => tab.click("How to play")
    :play_again => play(tab, feeble_tap)
    :retake | :start_over | :replay | :practice_it => play_like_gardener(tab, :vicarage, 2)
    :undo => {
      play_like_gardener(tab, :vicarage, 2)
      tab.press("p")
    }
    :ask | :use_stroke | :back => tab.press("p")
    :onward => play_like_gardener(tab, :vicarage, 3)
    :stop => tab.click("Watch the gardener's round")
    :rules | :mute | :garden | :strike | :gardener | :practice => {}
  }

  wait(2s)
}

// All that the page shows once any stroke has stopped, and where the focus is.
fn outcome(control: Control, width: Int, is_double: Bool) -> (Text, List<Text>) {
  tab = open_game(size: (width, 800), has_few_frames: true, browser: "double: {is_double}")
  make_pressable(tab, control)
  if control == :shade { tab.point_at(control.target, -3.0, 200.0) }
  if is_double {
    tab.double_click(control.target)
  } else if control == :shade {
    tab.pointer_down()
    tab.pointer_up()
  } else {
    tab.click(control.target)
  }

  wait(4s)
  shown = (tab.screen(), tab.texts(css(":focus")))
  tab.close()
  shown
}

test "a double click on any button does just what one click does" {
  set_time_limit(120s)
  (control, width) = (each(Control.all), each(1280, 390))
  expect outcome(control, width, true) == outcome(control, width, false)
}
