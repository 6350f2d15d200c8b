import test_tabs { css, wait }
import ./help
import ./helpers {
  is_practice, line_up, lined_up, open_game, play, play_like_gardener, score, verdict,
}
import ./rules/sample_shots { feeble_tap, hoop_three }

with test_tabs

test "the keys strike, retake and start a new run" {
  tab = open_game()
  line_up(tab, feeble_tap)
  tab.press("s")
  tab.press("r")
  wait(4s)
  expect verdict(tab)[0] == "The run is over" and tab.is_visible("Retake (3)")
  tab.press("s")
  wait(4s)
  expect score(tab) == ["0 of 3", "1", "3"]
  tab.press("r")
  expect score(tab) == ["0 of 3", "0", "3"] and tab.is_visible("Retake (2)")
  tab.press("n")
  expect tab.is_visible("Retake (3)")
}

test "a key that's held down takes back only one stroke" {
  tab = open_game()
  play_like_gardener(tab, :vicarage, 2)
  tab.key_down("r")
  tab.key_repeat("r")
  tab.key_up("r")
  expect score(tab) == ["1 of 3", "1", "3"] and tab.is_visible("Retake (2)")
}

test "Enter that's held on a way out of practice doesn't go on to strike in my run" {
  tab = open_game()
  tab.press("p")
  tab.focus(each("Use this stroke", "Back to my run"))
  tab.key_down("enter")
  tab.key_repeat("enter")
  tab.key_up("enter")
  wait(4s)
  expect not is_practice(tab) and score(tab)[1] == "0"
  tab.press("enter")
  wait(4s)
  expect score(tab)[1] == "1"
}

test "no key plays the player's run during a replay, or behind the rules" {
  tab = open_game()
  tab.click("Watch the gardener's round")
  tab.press("s")
  wait(4s)
  tab.click("Stop watching")
  tab.press("?")
  expect tab.is_visible("To the lawn")
  tab.press("s")
  wait(4s)
  tab.click("To the lawn")
  expect score(tab) == ["0 of 3", "0", "3"] and not tab.is_visible("To the lawn")
}

test "N does nothing in a replay, playing or finished, and still starts a new run outside one" {
  set_time_limit(120s)
  tab = open_game()
  play_like_gardener(tab, :vicarage, 2)
  line_up(tab, hoop_three)
  tab.click(each("Watch the gardener's round", "Replay it on the lawn"))
  for pause in [2s, 30s] {
    wait(pause)
    tab.press("n")
    expect tab.is_visible("Stop watching")
  }

  tab.click("Stop watching")
  for _ in 0..2 {
    expect score(tab)[1] == "2" and tab.is_visible("Retake (3)") and lined_up(tab) == hoop_three
    tab.reload()
  }

  tab.press("n")
  expect score(tab)[1] == "0"
}

// The keys come from the page's own list, so one that's added later is tried too.
test "no key ends a replay, or changes the run behind it or what's kept of that" {
  set_time_limit(120s)
  (key, is_over) = (each(help.commands.map(it => it.keys)), each(false, true))
  tab = open_game(has_few_frames: true)
  play(tab, feeble_tap)
  tab.click("Retake (3)")
  play_like_gardener(tab, :vicarage, 1)
  if is_over { play(tab, feeble_tap) } else { line_up(tab, feeble_tap) }
  (shown, kept) = (tab.texts(css(".game")), tab.stored(:local, "run/vicarage"))

  // These find the replay lining up, rolling and finished. The second press undoes M's.
  for pause in [1s, 2s, 30s] {
    tab.click("Watch the gardener's round")
    wait(pause)
    for _ in 0..2 { tab.press(key) }
    if tab.is_visible("To the lawn") { tab.click("To the lawn") }
    wait(1s)
    tab.click("Stop watching")
    expect tab.texts(css(".game")) == shown and tab.stored(:local, "run/vicarage") == kept
  }
}
