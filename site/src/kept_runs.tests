import json
import test_tabs { BrowserTab, css, wait }
import ./helpers {
  badges, go_to, has_star, line_up, lined_up, open_game, place_of, play, records_text, score,
  store_record, store_records, stored_records, strike, verdict,
}
import ./rules/gardens { Garden }
import ./rules/par { gardeners_round }
import ./rules/sample_shots { feeble_tap, hoop_one, hoop_three, hoop_two, stroke, to_the_boards }

with test_tabs

const in_rectory = stroke(61.5, 9.0, 80.0, 100.0)
const in_fountain = stroke(41.0, -37.0, 44.0, 10.0)

fn rings(tab: BrowserTab) -> List<Text> {
  [place_of(tab, ".guide.white .ring"), place_of(tab, ".guide.red .ring")]
}

test "a run comes back at each stroke, then as a full round, until Play again replaces it" {
  set_time_limit(120s)
  tab = open_game()
  play(tab, hoop_one)
  line_up(tab, hoop_two)
  tab.reload()
  expect verdict(tab)[0] == "Hoop 1 passed" and score(tab) == ["1 of 3", "1", "3"]
  expect tab.texts(css(".verdict .contacts li")) == ["Through hoop 1"]
  expect place_of(tab, ".ball.red") == "396.5 257.9" and lined_up(tab) == hoop_two

  strike(tab)
  tab.reload()
  expect verdict(tab)[0] == "Hoop 2 passed" and place_of(tab, ".ball.red") == "554.4 221.4"

  play(tab, hoop_three)
  for _ in 0..2 {
    expect verdict(tab) == ["A full round!", "Every hoop in 3 strokes, which is par."]
    expect has_star(tab, :vicarage) and tab.is_visible("Next: Rectory")
    tab.reload()
  }

  tab.click("Play again")
  tab.reload()
  expect score(tab) == ["0 of 3", "0", "3"] and has_star(tab, :vicarage)
}

test "each garden's run comes back, and one that I haven't changed opens new" {
  set_time_limit(120s)
  tab = open_game()
  go_to(tab, :rectory)
  play(tab, in_rectory)
  play(tab, stroke(16.5, 43.0, 69.0, 45.0))
  go_to(tab, :fountain)
  play(tab, in_fountain)
  tab.reload()
  tab.reload()
  expect tab.texts(css(".gardens [aria-selected=true] .title")) == ["Fountain"]
  expect score(tab) == ["1 of 4", "1", "5"]

  go_to(tab, :rectory)
  expect verdict(tab)[0] == "Yellow was fresh" and score(tab) == ["1 of 4", "2", "5"]
  expect tab.texts(css(".loans .standing")) == ["Used", "On loan"]
  expect place_of(tab, ".ball.yellow") == "523.4 300.8"

  go_to(tab, :maze)
  expect score(tab)[1] == "0" and lined_up(tab) == stroke(63.0, 30.0, 40.0, 50.0)
}

test "a run that's over comes back with its reason, and its last stroke can be retaken" {
  tab = open_game()
  play(tab, hoop_one)
  play(tab, feeble_tap)
  tab.reload()
  expect verdict(tab) == ["The run is over", "Your ball didn't pass hoop 2, and hit no fresh ball."]
  expect score(tab)[1] == "2"
  tab.click("Retake (3)")
  for _ in 0..2 {
    expect score(tab)[1] == "1" and lined_up(tab) == feeble_tap and tab.is_visible("Retake (2)")
    tab.reload()
  }
}

test "the stroke that's lined up comes back, even if it has no room" {
  tab = open_game()
  play(tab, to_the_boards)
  tab.type("Placement", "0")
  tab.reload()
  expect lined_up(tab) == stroke(0.0, 30.0, 40.0, 50.0) and tab.is_disabled("Strike")
  expect tab.is_visible("There's no room for your ball there. Move it round.")
}

test "a stroke that was dragged comes back, and does what it would have done" {
  set_time_limit(120s)
  var shown = List<(List<Text>, Text, Text?)>()
  for is_reloaded in [false, true] {
    tab = open_game(browser: "reloaded: {is_reloaded}")
    go_to(tab, :maze)
    opening = rings(tab)
    tab.point_at(css(".court"), 308.0, 513.0)
    tab.pointer_down()
    tab.point_at(css(".court"), 381.3, 478.7)
    tab.pointer_up()
    dragged = rings(tab)
    expect dragged[0] != opening[0]
    if is_reloaded { tab.reload() }
    expect rings(tab) == dragged

    // The record has every digit of the stroke.
    strike(tab)
    expect score(tab)[1] == "1"
    shown.push((verdict(tab), place_of(tab, ".ball.red"), stored_records(tab)))
    tab.close()
  }

  expect shown[0] == shown[1]
}

test "Start over replaces the kept run, and leaves the record" {
  tab = open_game()
  go_to(tab, :six_hoops)
  play(tab, stroke(350.0, 15.0, 90.0, 0.0))
  tab.click("Start over")
  tab.reload()
  expect score(tab)[1] == "0" and lined_up(tab) == stroke(54.0, 30.0, 40.0, 50.0)
  expect badges(tab)[3] == "1/6"
}

test "a stroke that's rolling comes back finished, and nothing moves afterward" {
  tab = open_game()
  line_up(tab, hoop_one)
  tab.click("Strike")
  tab.reload()
  expect verdict(tab)[0] == "Hoop 1 passed" and tab.is_enabled("Strike")
  before = tab.screen()
  wait(4s)
  expect tab.screen() == before and place_of(tab, ".ball.red") == "396.5 257.9"
}

test "a damaged run starts again, keeps its star, and is replaced at the next stroke" {
  tab = open_game()
  store_record(tab, :rectory, gardeners_round(:rectory))
  tab.reload()
  go_to(tab, :rectory)
  expect score(tab)[1] == "0" and has_star(tab, :rectory)

  play(tab, in_rectory)
  tab.store(:local, "run/rectory", "oops")
  tab.reload()
  expect score(tab)[1] == "0" and has_star(tab, :rectory)

  play(tab, in_rectory)
  tab.reload()
  expect score(tab)[1] == "1" and has_star(tab, :rectory)
}

test "two tabs each keep the run of their own garden" {
  set_time_limit(120s)
  (first, second) = (open_game(), open_game())
  play(first, hoop_one)
  go_to(second, :fountain)
  play(second, in_fountain)
  tab = if each(true, false) { first } else { second }
  tab.reload()
  for garden in [Garden.vicarage, Garden.fountain] {
    go_to(tab, garden)
    expect score(tab)[1] == "1"
  }
}

test "a reload opens the garden last visited in any tab, and the other garden's run waits" {
  (first, second) = (open_game(), open_game())
  go_to(second, :fountain)
  play(first, hoop_one)
  first.reload()
  expect first.texts(css(".gardens [aria-selected=true] .title")) == ["Fountain"]
  expect score(first) == ["0 of 4", "0", "5"]
  go_to(first, :vicarage)
  expect score(first) == ["1 of 3", "1", "3"] and first.is_visible("Retake (3)")
}

test "of two tabs in one garden, the one that changed its run last is kept" {
  set_time_limit(120s)
  (first, second) = (open_game(), open_game())
  play(first, hoop_one)

  // The other tab's change comes while these balls roll, so it's the later.
  line_up(first, hoop_two)
  first.click("Strike")
  line_up(second, feeble_tap)
  wait(4s)
  expect score(first)[1] == "2"
  first.reload()
  expect score(first)[1] == "0" and lined_up(first) == feeble_tap and badges(first)[0] == "2/3"
}

// The second tab is behind, since it opened before the first played.
fn expect_to_leave_other_tabs_run(steps: fn(BrowserTab)) {
  (first, second) = (open_game(), open_game())
  line_up(first, hoop_one)
  first.click("Strike")
  steps(second)
  second.reload()
  go_to(second, :vicarage)
  expect score(second)[1] == "1" and second.is_visible("Retake (3)")
}

test "a tab that only visits, practices, watches or presses idle keys overwrites no run" {
  set_time_limit(120s)
  expect_to_leave_other_tabs_run(tab => {
    go_to(tab, :maze)
    go_to(tab, :vicarage)
    tab.press("r")
    tab.press("n")
    tab.press("p")
    tab.press("g")
    wait(1s)
    play(tab, feeble_tap)
    tab.press("r")
    tab.press("n")
    tab.press("p")
    tab.click("Watch the gardener's round")
    wait(6s)
    tab.click("Stop watching")
  })
}

test "a click on my ball or a ring that moves nothing overwrites no other tab's run" {
  set_time_limit(120s)
  expect_to_leave_other_tabs_run(tab => {
    for (x, y) in [(110.0, 395.0), (108.0, 401.0), (103.0, 383.0), (246.0, 326.0)] {
      tab.point_at(css(".court"), x, y)
      tab.pointer_down()
      tab.pointer_up()
    }
  })
}

test "a reload in practice comes back to my own run and my own stroke" {
  tab = open_game()
  play(tab, hoop_one)
  line_up(tab, feeble_tap)
  before = tab.screen()
  tab.press("p")
  play(tab, hoop_two)
  tab.reload()
  expect tab.screen() == before
}

test "if nothing can be kept, runs still wait in their gardens, and a reload starts them again" {
  tab = open_game()
  tab.set_storage_full(true)
  before = tab.screen()
  play(tab, hoop_one)
  go_to(tab, :rectory)
  go_to(tab, :vicarage)
  expect score(tab)[1] == "1"
  tab.reload()
  expect tab.screen() == before
}

test "whatever a kept run is damaged to, the records and the other gardens' runs stand" {
  set_time_limit(120s)
  tab = open_game()
  record = records_text([(:vicarage, json.encode(gardeners_round(:vicarage)))])
  store_records(tab, record)
  play(tab, hoop_one)
  go_to(tab, :rectory)
  play(tab, in_rectory)
  go_to(tab, :vicarage)
  records = stored_records(tab)
  whole = tab.stored(:local, "run/vicarage") else panic("the run should be kept")
  played = json.encode(hoop_one)
  for damaged in [
    "",
    "null",
    "[".repeat(100_000),
    whole.first_bytes(whole.size - 1),
    whole.replace(`"strength":89`, `"strength":1e999`),
    whole.replace(`"strength":89`, `"strength":"NaN"`),
    whole.replace(`"retakes_left":3`, `"retakes_left":4`),
    whole.replace(`"retakes_left":3`, `"retakes_left":0,"retakes_left":3`),
    whole.replace(played, List.filled(1000, played).join(",")),
    record,
  ] {
    tab.store(:local, "run/vicarage", damaged)
    tab.reload()
    expect score(tab)[1] == "0" and tab.is_visible("Retake (3)") and has_star(tab, :vicarage)
    expect stored_records(tab) == records
  }

  go_to(tab, :rectory)
  expect score(tab)[1] == "1" and badges(tab)[1] == "1/4"
}
