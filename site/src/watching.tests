import test_tabs { css, wait }
import ./helpers {
  caption, go_to, has_star, line_up, open_game, place_of, play, play_like_gardener, readings, score,
  verdict,
}
import ./rules/sample_shots { feeble_tap, hoop_one, hoop_three }

with test_tabs

test "the gardener's round is played to the end, and earns the player nothing" {
  set_time_limit(120s)
  tab = open_game()
  line_up(tab, feeble_tap)
  tab.click("Watch the gardener's round")
  expect readings(tab) == ["64.5°", "8.0° right", "half roll, 70%", "89%"]
  expect tab.is_disabled("Aim") and not tab.is_visible("Strike")
  wait(30s)
  expect verdict(tab)[0] == "A full round!" and not tab.is_visible("Next: Rectory")
  tab.click("Stop watching")
  expect score(tab) == ["0 of 3", "0", "3"] and tab.is_visible("Strike")
  expect readings(tab) == ["0.0°", "straight", "stop shot, 0%", "10%"]
  expect tab.texts(css(".progress"))[0] == "0/3" and tab.count(css(".diagram .stroke")) == 0
}

test "the longest run is replayed, and stopping brings back the run in hand" {
  set_time_limit(120s)
  tab = open_game()
  expect tab.is_disabled("Replay it on the lawn")
  play_like_gardener(tab, :vicarage, 2)
  tab.click("Start over")
  play(tab, feeble_tap)
  tab.click("Replay it on the lawn")
  wait(6.5s)
  expect score(tab) == ["1 of 3", "1", "3"]
  tab.click("Stop watching")
  expect place_of(tab, ".ball.red") == "130.0 337.5"
  wait(10s)
  expect score(tab) == ["0 of 3", "1", "3"] and verdict(tab)[0] == "The run is over"
}

test "a stroke that's rolling stands when a replay begins, and another garden ends the replay" {
  set_time_limit(120s)
  tab = open_game()
  line_up(tab, hoop_one)
  tab.click("Strike")
  wait(1s)
  tab.click("Watch the gardener's round")
  wait(2s)
  go_to(tab, :maze)
  expect place_of(tab, ".ball.red") == "230.0 465.0" and tab.is_visible("Strike")
  wait(10s)
  go_to(tab, :vicarage)
  expect score(tab) == ["1 of 3", "1", "3"]
}

test "Replay it, pressed while a winning stroke rolls, shows the record that was on show" {
  set_time_limit(120s)
  tab = open_game()
  play_like_gardener(tab, :vicarage, 2)
  line_up(tab, hoop_three)
  tab.click("Strike")
  wait(1s)
  tab.click("Replay it on the lawn")
  wait(30s)
  expect score(tab) == ["2 of 3", "2", "3"]
  expect caption(tab) == ["Fig. 1. Vicarage: a full round in 3 strokes."]
  tab.click("Stop watching")
  expect verdict(tab)[0] == "A full round!" and has_star(tab, :vicarage)
}
