import test_tabs { css, wait }
import ./helpers { line_up, open_game, play_like_gardener, score, verdict }
import ./rules/sample_shots { feeble_tap }

with test_tabs

test "the keys strike, retake and start a new run" {
  tab = open_game()
  line_up(tab, feeble_tap)
  tab.press("s")
  tab.press("r")
  wait(4s)
  expect verdict(tab)[0] == "The run is over" and tab.is_visible("Retake (3)")
  tab.press("s")
  wait(4s)
  expect score(tab) == ["0 of 3", "1", "3"]
  tab.press("r")
  expect score(tab) == ["0 of 3", "0", "3"] and tab.is_visible("Retake (2)")
  tab.press("n")
  expect tab.is_visible("Retake (3)")
}

test "a key that's held down takes back only one stroke" {
  tab = open_game()
  play_like_gardener(tab, :vicarage, 2)
  tab.key_down("r")
  tab.key_repeat("r")
  tab.key_up("r")
  expect score(tab) == ["1 of 3", "1", "3"] and tab.is_visible("Retake (2)")
}

test "no key plays the player's run during a replay, or behind the rules" {
  tab = open_game()
  tab.click("Watch the gardener's round")
  tab.press("s")
  wait(4s)
  tab.click("Stop watching")
  tab.press("?")
  expect tab.is_visible("To the lawn")
  tab.press("s")
  wait(4s)
  tab.click("To the lawn")
  expect score(tab) == ["0 of 3", "0", "3"] and not tab.is_visible("To the lawn")
}

test "the rules say that any touch is a hit" {
  tab = open_game()
  tab.click("How to play")
  rule = "any touch between your ball and another is a hit, whichever ran into which."
  expect tab.has_text(css("dialog"), rule)
}

test "the rules say that runs are kept" {
  tab = open_game()
  tab.click("How to play")
  expect tab.has_text(css("dialog"), "Your runs are kept in this browser.")
}

test "the rules explain practice, and list its keys" {
  tab = open_game()
  tab.click("How to play")
  for words in [
    "Undo is unlimited",
    "forecast",
    "Use this stroke",
    "Ask the gardener, in practice",
  ] {
    expect tab.has_text(css("dialog"), words)
  }
}

test "a stroke plays with the sound on, and the sound stays off after a reload" {
  set_time_limit(120s)
  tab = open_game(has_sound: true)
  tab.click("Strike")
  wait(3s)
  expect score(tab)[1] == "1"
  tab.click("Mute")
  tab.reload()
  expect tab.attribute("Mute", "aria-pressed") == "true"
  tab.press("m")
  expect tab.attribute("Mute", "aria-pressed") == "false"
}
