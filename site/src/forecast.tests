import test_tabs { BrowserTab, css }
import ./helpers { forecast, go_to, line_up, open_game, place_of, play, strike, verdict }
import ./rules/sample_shots { feeble_tap, hoop_one, stroke, to_the_boards }

with test_tabs

fn path_of(tab: BrowserTab, ball: Str) -> Text? {
  tab.attribute(css(".true-path.{ball} polyline"), "points")
}

test "the forecast follows the sliders, shows a bounce, and is what Strike then does" {
  tab = open_game()
  expect forecast(tab).is_empty() and tab.count(css(".true-path")) == 0
  tab.click("Practice")
  expect forecast(tab)[0] == "Would end the run"
  line_up(tab, hoop_one)
  expect forecast(tab)[0] == "Would pass hoop 1"

  line_up(tab, stroke(270.0, 0.0, 100.0, 0.0))
  expect forecast(tab) == ["Would pass hoop 1", "Hit Red", "Through hoop 1"]
  expect path_of(tab, "red") == "130.0,385.0 11.0,385.0 128.3,385.0"
  expect place_of(tab, ".true-path.red .stop") == "128.3 385.0"
  expect place_of(tab, ".true-path.white .stop") == "258.9 385.0"
  expect tab.count(css(".true-path.yellow")) == 0

  // The rings still show the roll on open grass.
  expect place_of(tab, ".guide.red .ring") == "-345.0 385.0"

  paths = [path_of(tab, "white"), path_of(tab, "red")]
  strike(tab)
  expect place_of(tab, ".ball.red") == "128.3 385.0" and verdict(tab)[0] == "Hoop 1 passed"
  expect ["white", "red"].map(ball => tab.attribute(css(".tracks .{ball}"), "points")) == paths
}

test "the forecast shows where a ball that's hit would stop" {
  tab = open_game()
  go_to(tab, :rectory)
  tab.click("Practice")
  play(tab, stroke(61.5, 9.0, 80.0, 100.0))
  line_up(tab, stroke(16.5, 43.0, 69.0, 45.0))
  expect forecast(tab)[0] == "Would borrow Yellow"
  expect place_of(tab, ".true-path.yellow .stop") == "523.4 300.8"
}

test "there's no forecast without room, once the run is over, or back in my run" {
  tab = open_game()
  tab.click("Practice")
  play(tab, to_the_boards)
  expect not forecast(tab).is_empty() and tab.count(css(".true-path")) == 2
  tab.type("Placement", "0")
  expect forecast(tab).is_empty() and tab.count(css(".true-path")) == 0
  expect tab.is_disabled("Use this stroke")

  tab.click("Start over")
  line_up(tab, feeble_tap)
  expect forecast(tab) == ["Would end the run", "No contacts"]
  strike(tab)
  expect forecast(tab).is_empty() and tab.count(css(".true-path")) == 0

  tab.click("Undo")
  expect forecast(tab)[0] == "Would end the run"
  tab.click("Back to my run")
  expect forecast(tab).is_empty() and tab.count(css(".true-path")) == 0
}

test "the forecast follows a drag before it's let go" {
  set_time_limit(120s)
  tab = open_game()
  tab.click("Practice")
  line_up(tab, stroke(93.0, 0.0, 20.0, 100.0))
  expect forecast(tab)[0] == "Would end the run"

  // This takes your ring through the hoop.
  tab.point_at(css(".court"), 153.0, 386.2)
  tab.pointer_down()
  tab.point_at(css(".court"), 260.0, 392.0)
  expect forecast(tab)[0] == "Would pass hoop 1"
  expect place_of(tab, ".true-path.white .stop") == place_of(tab, ".guide.white .ring")
}
