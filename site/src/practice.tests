import test_tabs { css, role, wait }
import ./helpers {
  badges, caption, forecast, go_to, is_practice, line_up, lined_up, open_game, play,
  play_like_gardener, score, store_record, stored_records, strike, verdict,
}
import ./rules/par { gardeners_round }
import ./rules/sample_shots { feeble_tap, hoop_one, hoop_two, opening_shot_in_vicarage, stroke }

with test_tabs

test "practice opens on the same stroke, looks like practice, and leaves my run as it was" {
  tab = open_game()
  play_like_gardener(tab, :vicarage, 1)
  line_up(tab, feeble_tap)
  before = tab.screen()
  expect not is_practice(tab) and tab.count(css(".sign, .legend")) == 0

  tab.click("Practice")
  expect score(tab) == ["1 of 3", "1", "3"] and lined_up(tab) == feeble_tap
  expect tab.texts(css(".sign, .legend")) == ["Practice lawn", "Practice: nothing here counts"]
  expect tab.is_enabled("Undo") and not tab.is_visible("Retake (3)") and tab.is_focused("Strike")
  expect tab.count(role(:button, "Practice")) == 0 and tab.is_disabled("Practice it")

  play(tab, hoop_two)
  expect score(tab) == ["2 of 3", "2", "3"]
  tab.click("Back to my run")
  expect tab.screen() == before and tab.is_focused("Strike")
}

test "a full round in practice is headed so, earns nothing, and Play again stays in practice" {
  tab = open_game()
  tab.press("p")
  play_like_gardener(tab, :vicarage, 3)
  expect verdict(tab) == ["A full round, in practice", "Every hoop in 3 strokes, which is par."]
  expect badges(tab)[0] == "0/3" and stored_records(tab) is none
  expect tab.count(css(".onward")) == 0
  tab.click("Play again")
  expect is_practice(tab) and score(tab) == ["0 of 3", "0", "3"] and tab.is_disabled("Start over")
}

test "practice can't be opened while balls roll or in a replay, but can be left while they roll" {
  tab = open_game()
  line_up(tab, hoop_one)
  tab.click("Strike")
  tab.press("p")
  expect not is_practice(tab) and tab.is_disabled("Practice")
  wait(4s)
  tab.click("Replay it on the lawn")
  tab.press("p")
  expect tab.is_visible("Stop watching") and not is_practice(tab) and tab.is_disabled("Practice it")
  tab.click("Stop watching")

  before = tab.screen()
  tab.press("p")
  tab.press("s")
  wait(1s)
  expect tab.is_disabled("Undo") and tab.is_disabled("Use this stroke")
  tab.press("p")
  expect tab.screen() == before
  wait(4s)
  expect tab.screen() == before
}

test "a replay or a reload drops the practice" {
  is_reload = each(false, true)
  tab = open_game()
  tab.press("p")
  play_like_gardener(tab, :vicarage, 1)
  if is_reload {
    tab.reload()
  } else {
    tab.click("Watch the gardener's round")
    tab.click("Stop watching")
  }

  expect not is_practice(tab) and score(tab) == ["0 of 3", "0", "3"]
  expect caption(tab) == ["Fig. 1. Vicarage: no run yet."]
}

test "practice opens with no retakes left, Undo is unlimited, and N stays in practice" {
  set_time_limit(120s)
  tab = open_game()
  for left in [3, 2, 1] {
    play(tab, feeble_tap)
    tab.click("Retake ({left})")
  }

  tab.click("Practice")
  expect tab.is_disabled("Use this stroke")
  for _ in 0..5 {
    play(tab, opening_shot_in_vicarage)
    expect score(tab)[1] == "1"
    tab.click("Undo")
    expect score(tab)[1] == "0"
  }

  tab.press("n")
  expect is_practice(tab)
  tab.click("Back to my run")
  expect tab.is_visible("Retake (0)") and lined_up(tab) == feeble_tap
}

test "Practice it opens a full round before its last stroke, and a visit drops it" {
  tab = open_game()
  store_record(tab, :rectory, gardeners_round(:rectory))
  go_to(tab, :rectory)
  before = tab.screen()

  tab.click("Practice it")
  expect score(tab) == ["3 of 4", "4", "5"] and lined_up(tab) == stroke(261.0, 19.0, 95.0, 95.0)
  expect forecast(tab)[0] == "Would finish the round" and tab.is_disabled("Use this stroke")
  strike(tab)
  for shot in reverse gardeners_round(:rectory) {
    tab.click("Undo")
    expect lined_up(tab) == shot
  }

  expect score(tab) == ["0 of 4", "0", "5"] and tab.is_disabled("Undo")
  go_to(tab, :maze)
  expect not is_practice(tab) and tab.is_disabled("Practice it")
  go_to(tab, :rectory)
  expect tab.screen() == before and tab.count(css(".progress.star")) == 1
}

test "Use this stroke takes back the stroke that ended my run, for one retake" {
  set_time_limit(120s)
  tab = open_game()
  play(tab, hoop_one)
  play(tab, feeble_tap)
  before = tab.screen()
  tab.click("Practice")
  expect score(tab) == ["1 of 3", "1", "3"] and lined_up(tab) == feeble_tap
  play(tab, hoop_two)
  expect tab.is_disabled("Use this stroke") and badges(tab)[0] == "1/3"
  tab.click("Back to my run")
  expect tab.screen() == before
  expect verdict(tab)[0] == "The run is over" and tab.is_visible("Retake (3)")

  wait(1s)
  tab.click("Practice")
  line_up(tab, hoop_two)
  tab.double_click("Use this stroke")
  expect score(tab) == ["1 of 3", "1", "3"] and tab.is_visible("Retake (2)")
  expect not is_practice(tab) and lined_up(tab) == hoop_two and badges(tab)[0] == "1/3"
  wait(1s)
  strike(tab)
  expect verdict(tab)[0] == "Hoop 2 passed" and badges(tab)[0] == "2/3"
}

test "Use this stroke costs a retake even when it takes nothing back" {
  tab = open_game()
  tab.click("Practice")
  line_up(tab, feeble_tap)
  tab.click("Use this stroke")
  expect score(tab) == ["0 of 3", "0", "3"] and lined_up(tab) == feeble_tap
  expect tab.is_visible("Retake (2)") and tab.is_enabled("Start over") and tab.is_focused("Strike")
}
