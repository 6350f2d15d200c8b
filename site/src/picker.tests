import test_tabs { BrowserTab, css, wait }
import ./helpers { badges, go_to, line_up, open_game, play, play_like_gardener, score, verdict }
import ./rules/gardens { Garden }
import ./rules/sample_shots { feeble_tap, hoop_one, stroke }

with test_tabs

test "each garden shows its own best, which lasts through a reload and a worse run" {
  tab = open_game()
  expect badges(tab) == ["0/3", "0/4", "0/3", "0/6", "0/4", "0/4", "0/5"]
  go_to(tab, :rectory)
  play_like_gardener(tab, :rectory, 3)
  tab.reload()
  expect score(tab) == ["2 of 4", "3", "5"]
  tab.click("Start over")
  expect score(tab) == ["0 of 4", "0", "5"]
  play(tab, feeble_tap)
  expect badges(tab) == ["0/3", "2/4", "0/3", "0/6", "0/4", "0/4", "0/5"]
}

fn play_one_over_par(tab: BrowserTab) {
  play_like_gardener(tab, :vicarage, 2)
  play(tab, stroke(270.0, 45.0, 10.0, 100.0))
  play(tab, stroke(155.0, 5.0, 100.0, 100.0))
  expect verdict(tab) == ["A full round!", "Every hoop in 4 strokes, 1 over par."]
}

test "a round that's one over par earns a tick, and one in par earns a star that stays" {
  set_time_limit(120s)
  tab = open_game()
  play_one_over_par(tab)
  expect tab.count(css(".progress.star")) == 0 and tab.count(css(".progress.done")) == 1

  tab.click("Play again")
  play_like_gardener(tab, :vicarage, 3)
  expect tab.count(css(".progress.star")) == 1 and tab.count(css(".progress.done")) == 0

  tab.click("Play again")
  play_one_over_par(tab)
  expect tab.count(css(".progress.star")) == 1 and tab.count(css(".progress.done")) == 0
}

test "a run waits while you visit another garden, and a stroke that you left rolling stands" {
  tab = open_game()
  line_up(tab, hoop_one)
  tab.click("Strike")
  wait(500ms)
  go_to(tab, :maze)
  wait(4s)
  expect score(tab) == ["0 of 5", "0", "6"] and badges(tab)[0] == "1/3" and badges(tab)[6] == "0/5"
  go_to(tab, :vicarage)
  expect score(tab) == ["1 of 3", "1", "3"] and verdict(tab)[0] == "Hoop 1 passed"
}

test "a phone that opens in a garden has that garden's tab in view" {
  set_time_limit(120s)
  tab = open_game(size: (390, 800))
  for garden in Garden.all.reversed() {
    tab.store(:local, "garden", garden.name)
    tab.reload()
    chosen = tab.bounding_box(css(".gardens [aria-selected=true]", showing: garden.title))
    expect 0.0 <= chosen.x and chosen.x + chosen.width <= 390.0
  }
}
