import test_tabs { css, wait }
import ./helpers {
  forecast, go_to, has_star, line_up, open_game, place_of, play, play_like_gardener, readings,
  score, strike, verdict,
}
import ./rules/par { gardeners_round }
import ./rules/sample_shots {
  both_through_hoop, feeble_tap, hoop_one, hoop_three, hoop_two, north_split, stroke, to_the_boards,
}

with test_tabs

test "the first screen has the hoops, the balls and what to do" {
  tab = open_game()
  expect tab.texts(css(".court .hoop-number")) == ["1", "2", "3"]
  expect tab.texts(css(".court .next .hoop-number")) == ["1"]
  expect tab.attribute(css(".court .next > g"), "transform")
    == "translate(220.0 390.0) rotate(90.0)"
  expect place_of(tab, ".ball.red") == "130.0 385.0"
  expect score(tab) == ["0 of 3", "0", "3"]
  expect verdict(tab)
    == ["Red is on loan", "Play from Red. Your ball must pass hoop 1, or hit Yellow."]
  expect tab.is_disabled("Retake (3)") and tab.is_disabled("Start over")
}

test "the sliders place your ball and the rings, and the balls stop on the rings" {
  tab = open_game()
  line_up(tab, north_split)
  expect readings(tab) == ["0.0°", "30.0° right", "half roll, 50%", "40%"]
  expect place_of(tab, ".ball.white") == "130.0 407.0"

  // The swing is 100 across and 173.2 along, and Red takes three quarters of the latter.
  expect place_of(tab, ".guide.red .ring") == "130.0 255.1"
  expect place_of(tab, ".guide.white .ring") == "230.0 363.7"

  tab.type("Aim", "-30")
  expect readings(tab)[1] == "30.0° left" and place_of(tab, ".guide.white .ring") == "30.0 363.7"
  strike(tab)
  expect place_of(tab, ".ball.red") == "130.0 255.1"
    and place_of(tab, ".ball.white") == "30.0 363.7"
}

test "a hoop earns a stroke, but only once the balls have stopped" {
  tab = open_game()
  line_up(tab, both_through_hoop)
  tab.click("Strike")
  wait(1s)
  expect score(tab) == ["0 of 3", "0", "3"] and tab.is_disabled("Aim")
  wait(3s)
  expect score(tab) == ["1 of 3", "1", "3"] and not tab.is_disabled("Aim")
  expect verdict(tab)
    == ["Hoop 1 passed", "Play from Red. Your ball must pass hoop 2, or hit Yellow."]
  expect tab.texts(css(".verdict .contacts li")) == ["Red through hoop 1", "Through hoop 1"]
  expect tab.texts(css(".verdict .counts")) == ["Through hoop 1"]
  expect tab.texts(css(".court .next .hoop-number")) == ["2"]
}

test "the balls wait for the mallet, and afterward only yours is carried" {
  tab = open_game()
  line_up(tab, both_through_hoop)
  tab.click("Strike")
  wait(300ms)
  expect place_of(tab, ".ball.red") == "130.0 385.0" and tab.count(css(".tracks *")) == 0

  // The roll is over by now. Red has gone 165 units at a bearing of 93, and your ball 135.
  wait(1750ms)
  expect place_of(tab, ".ball.red") == "294.8 393.6"
    and place_of(tab, ".ball.white") == "242.8 390.9"
  expect tab.count(css(".tracks polyline")) == 2 and tab.count(css(".tracks .mark")) == 2
  wait(300ms)
  expect place_of(tab, ".ball.red") == "294.8 393.6"
    and place_of(tab, ".ball.white") != "242.8 390.9"
}

test "the balls are fresh, on loan or used, until a hoop" {
  tab = open_game()
  go_to(tab, :rose_garden)
  expect tab.texts(css(".standing")) == ["On loan", "Fresh", "Fresh"]
  play(tab, gardeners_round(:rose_garden)[0])
  expect tab.texts(css(".standing")) == ["Used", "On loan", "Fresh"]
  play(tab, gardeners_round(:rose_garden)[1])
  expect tab.texts(css(".standing")) == ["On loan", "Fresh", "Fresh"]
  expect score(tab) == ["1 of 4", "2", "5"]
}

// This is the first round that README.md gives.
test "the page says what each stroke of the Vicarage's round earned" {
  tab = open_game()
  play(tab, hoop_one)
  expect verdict(tab)
    == ["Hoop 1 passed", "Play from Red. Your ball must pass hoop 2, or hit Yellow."]
  play(tab, hoop_two)
  expect verdict(tab)
    == ["Hoop 2 passed", "Play from Red. Your ball must pass hoop 3, or hit Yellow."]
  play(tab, hoop_three)
  expect verdict(tab) == ["A full round!", "Every hoop in 3 strokes, which is par."]
  expect has_star(tab, :vicarage)
}

test "a full round is played to the end, and then again" {
  tab = open_game()
  play_like_gardener(tab, :vicarage, 3)
  expect verdict(tab) == ["A full round!", "Every hoop in 3 strokes, which is par."]
  expect score(tab) == ["3 of 3", "3", "3"] and tab.is_disabled("Retake (3)")
  tab.click("Play again")
  expect score(tab) == ["0 of 3", "0", "3"] and place_of(tab, ".ball.red") == "130.0 385.0"
}

test "a run that ends says why, and a retake brings back the same stroke" {
  tab = open_game()
  play(tab, feeble_tap)
  expect verdict(tab) == ["The run is over", "Your ball didn't pass hoop 1, and hit no fresh ball."]
  expect tab.texts(css(".verdict .contacts li")) == ["No contacts"]
  expect tab.count(css(".guide")) == 0 and tab.is_disabled("Aim")

  tab.click("Retake (3)")
  expect readings(tab) == ["0.0°", "straight", "stop shot, 0%", "10%"]
  expect place_of(tab, ".ball.red") == "130.0 385.0" and tab.count(css(".guide")) == 2
  play(tab, stroke(93.0, 0.0, 40.0, 0.0))
  expect verdict(tab)[1] == "Red went through hoop 1, but only your own ball scores."
  expect tab.is_visible("Retake (2)")
}

test "starting over while the balls roll leaves nothing of that run on the lawn" {
  tab = open_game()
  play_like_gardener(tab, :vicarage, 1)
  tab.click("Strike")
  wait(1s)
  expect tab.is_disabled("Retake (3)")
  tab.click("Start over")
  wait(4s)
  expect score(tab) == ["0 of 3", "0", "3"] and place_of(tab, ".ball.red") == "130.0 385.0"
}

test "Start over stays disabled until the first stroke's balls have stopped" {
  tab = open_game()
  line_up(tab, hoop_one)
  tab.click("Strike")
  wait(1s)
  expect tab.is_disabled("Start over")
  wait(3s)
  expect tab.is_enabled("Start over")
}

test "Start over brings back the retakes after the first stroke has been retaken" {
  tab = open_game()
  expect tab.is_disabled("Start over")
  play(tab, feeble_tap)
  tab.click("Retake (3)")
  expect tab.is_enabled("Start over")
  tab.click("Start over")
  expect readings(tab) == ["63.0°", "30.0° right", "half roll, 50%", "40%"]
  expect tab.is_visible("Retake (3)") and tab.is_disabled("Start over")
}

test "a full round is showered with petals, and leads on to the next garden" {
  set_time_limit(120s)
  tab = open_game()
  play_like_gardener(tab, :vicarage, 2)
  expect tab.count(css(".petals")) == 0
  play(tab, hoop_three)
  expect tab.count(css(".petals")) == 1
  tab.click("Next: Rectory")
  expect score(tab) == ["0 of 4", "0", "5"] and tab.is_focused("Strike")

  go_to(tab, :maze)
  play_like_gardener(tab, :maze, 6)
  expect verdict(tab)[0] == "A full round!" and tab.count(css(".onward")) == 0
}

test "a borrowed ball, a leg and a hoop out of order each end the run, until the retakes are gone" {
  set_time_limit(120s)
  tab = open_game()
  play(tab, stroke(310.0, 5.0, 100.0, 100.0))
  expect verdict(tab)[1]
    == "Your ball touched Red, but you'd already borrowed it on the way to hoop 1."
  expect tab.texts(css(".verdict .contacts li")) == ["Hit Red"]
  expect tab.count(css(".verdict .counts")) == 0

  tab.click("Retake (3)")
  play(tab, stroke(195.0, -35.0, 90.0, 50.0))
  expect verdict(tab)[1] == "Your ball clipped a leg of hoop 1, and didn't get through."

  tab.click("Retake (2)")
  play(tab, stroke(125.0, -45.0, 100.0, 100.0))
  expect verdict(tab)[1] == "Hoop 2 doesn't count yet. Hoop 1 was next."
  expect score(tab) == ["0 of 3", "1", "3"]

  tab.click("Retake (1)")
  play(tab, feeble_tap)
  expect tab.is_disabled("Retake (0)")
}

test "a partner that rebounds into your ball is said to have been touched" {
  tab = open_game()
  go_to(tab, :fountain)
  play(tab, stroke(347.0, -16.0, 58.0, 82.5))
  play(tab, stroke(359.0, 11.5, 99.0, 7.0))
  reason = "Your ball touched Red, but you'd already borrowed it on the way to hoop 2."
  expect verdict(tab) == ["The run is over", reason] and score(tab)[0] == "1 of 4"
  expect tab.texts(css(".verdict .contacts li")) == ["Hit Red"]
  expect tab.texts(css(".strokes p"))[1] == "From Red. {reason}"
}

test "a partner that knocks your ball through the hoop has been hit, and the hoop counts" {
  tab = open_game()
  play(tab, stroke(270.0, 0.0, 100.0, 0.0))
  expect verdict(tab)
    == ["Hoop 1 passed", "Play from Red. Your ball must pass hoop 2, or hit Yellow."]
  expect tab.texts(css(".verdict .contacts li")) == ["Hit Red", "Through hoop 1"]
}

test "a hoop stays scored when your ball is knocked back out of it, as the forecast says" {
  knocked_back = stroke(163.5, -11.0, 96.5, 20.0)
  tab = open_game()
  tab.click("Practice")
  line_up(tab, knocked_back)
  expect forecast(tab)[0] == "Would pass hoop 1"
  tab.click("Back to my run")
  play(tab, knocked_back)
  for _ in 0..2 {
    expect verdict(tab)[0] == "Hoop 1 passed" and score(tab) == ["1 of 3", "1", "3"]
    expect tab.texts(css(".verdict .contacts li"))
      == ["Through hoop 1", "Hit Red", "Backward through hoop 1"]
    expect tab.texts(css(".verdict .counts")) == ["Through hoop 1", "Hit Red"]
    tab.reload()
  }
}

test "a hoop doesn't count from the wrong side" {
  tab = open_game()
  go_to(tab, :rectory)
  play(tab, stroke(150.0, -45.0, 90.0, 50.0))
  expect verdict(tab)[0] == "Yellow was fresh"
  play(tab, stroke(320.0, -45.0, 90.0, 100.0))
  expect verdict(tab)[1] == "Your ball went through hoop 1 from the wrong side. Follow the arrows."
  expect tab.texts(css(".verdict .contacts li")).has("Backward through hoop 1")
  expect score(tab) == ["0 of 4", "2", "5"]
}

test "a stroke is refused while there's no room for your ball" {
  tab = open_game()
  warning = "There's no room for your ball there. Move it round."
  play(tab, to_the_boards)
  expect not tab.is_visible(warning) and not tab.is_disabled("Strike")
  tab.type("Placement", "0")
  expect tab.is_visible(warning) and tab.is_disabled("Strike") and tab.count(css(".no-room")) == 1
  tab.press("s")
  wait(4s)
  expect score(tab) == ["1 of 3", "1", "3"]
}

test "a partner that's boxed in is said to be, and the stroke can be retaken" {
  set_time_limit(120s)
  tab = open_game()
  go_to(tab, :rose_garden)

  // These leave Red in a corner, with Yellow across the way out.
  play(tab, stroke(242.0, 24.0, 98.0, 87.0))
  play(tab, stroke(290.5, 37.5, 72.0, 32.0))
  play(tab, stroke(124.5, 31.5, 100.0, 34.0))
  expect verdict(tab) == [
    "Red is boxed in",
    "There's no room for your ball anywhere round it, so the run can go no farther.",
  ]
  expect tab.count(css(".verdict .note")) == 0 and tab.is_disabled("Strike")
  expect tab.is_enabled("Start over")

  tab.click("Retake (3)")
  expect score(tab) == ["1 of 4", "2", "5"] and tab.is_enabled("Strike")
}

test "nothing that's clicked or typed breaks the page" {
  set_time_limit(120s)
  open_game().run_random_steps(60)
}
