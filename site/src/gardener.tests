import test_tabs { BrowserTab, css, wait }
import ./helpers {
  badges, caption, forecast, go_to, is_practice, line_up, lined_up, open_game, play, score, strike,
  verdict,
}
import ./rules/gardens { Garden }
import ./rules/sample_shots { feeble_tap, hoop_one, hoop_three, hoop_two, stroke }
import ./rules/shot { Shot }

with test_tabs

const finishes = "This finishes the round."
const leads_on = "This keeps the run alive, and I see a stroke after it."
const leads_nowhere = "This keeps the run alive, but I see nothing after it."
const no_way = "I can find no way on from here."

fn practice(garden: Garden, shots: [Shot]) -> BrowserTab {
  tab = open_game()
  go_to(tab, garden)
  tab.click("Practice")
  for shot in shots { play(tab, shot) }
  tab
}

fn his_words(tab: BrowserTab) -> Text { tab.texts(css(".gardener")).join("") }

fn ask_him(tab: BrowserTab) -> Text {
  tab.click("Ask the gardener")
  wait(1s)
  his_words(tab)
}

test "the gardener gives his own round a stroke at a time, and it sets no record" {
  tab = practice(:vicarage, [])
  for played, (shot, sentence) in [
    (hoop_one, leads_on),
    (hoop_two, leads_on),
    (hoop_three, finishes),
  ] {
    expect ask_him(tab) == sentence and lined_up(tab) == shot and score(tab)[1] == "{played}"
    strike(tab)
    expect his_words(tab) == ""
  }

  expect verdict(tab)[0] == "A full round, in practice" and tab.is_disabled("Ask the gardener")
  for _ in 0..2 {
    expect badges(tab)[0] == "0/3" and caption(tab)[0].ends_with("no run yet.")
    tab.reload()
  }
}

test "off his round the gardener searches, has a stroke after it, and repeats his advice" {
  set_time_limit(120s)
  tab = practice(:fountain, [stroke(41.0, -37.0, 44.0, 10.0)])
  expect verdict(tab)[0] == "Hoop 1 passed" and ask_him(tab) == leads_on
  first = lined_up(tab)
  strike(tab)
  expect tab.is_enabled("Aim") and [finishes, leads_on, leads_nowhere].has(ask_him(tab))
  expect forecast(tab)[0] != "Would end the run"

  tab.click("Undo")
  line_up(tab, feeble_tap)
  expect ask_him(tab) == leads_on and lined_up(tab) == first
}

test "off his round the gardener finds a stroke that finishes" {
  set_time_limit(120s)
  tab = practice(:vicarage, [stroke(65.0, 8.0, 89.0, 70.0), hoop_two])
  expect ask_him(tab) == finishes
  strike(tab)
  expect verdict(tab)[0] == "A full round, in practice"
}

test "the gardener says when a stroke leads nowhere" {
  set_time_limit(120s)
  tab = practice(:rectory, [
    stroke(155.5, -17.5, 79.0, 42.0),
    stroke(154.5, -45.0, 100.0, 97.0),
    stroke(132.5, -42.0, 86.0, 1.0),
  ])
  expect ask_him(tab) == leads_nowhere
  strike(tab)
  expect tab.is_enabled("Aim") and ask_him(tab) == no_way
}

test "the gardener finds no way out of a corner, and his stroke from before it can be used" {
  set_time_limit(120s)
  tab = open_game()
  go_to(tab, :six_hoops)
  play(tab, stroke(350.0, 15.0, 90.0, 0.0))
  tab.click("Practice")
  expect ask_him(tab) == no_way and lined_up(tab) == stroke(23.5, 30.0, 40.0, 50.0)
  tab.click("Undo")
  expect ask_him(tab) == leads_on and lined_up(tab) == stroke(6.0, 43.0, 99.0, 95.0)

  tab.click("Use this stroke")
  expect score(tab)[1] == "0" and tab.is_visible("Retake (2)") and forecast(tab).is_empty()
  expect lined_up(tab) == stroke(6.0, 43.0, 99.0, 95.0) and badges(tab)[3] == "1/6"
}

test "leaving practice while the gardener thinks leaves my run untouched" {
  set_time_limit(120s)
  tab = open_game()
  go_to(tab, :fountain)
  (before, opening) = (tab.screen(), lined_up(tab))
  tab.click("Practice")
  play(tab, stroke(41.0, -37.0, 44.0, 10.0))
  tab.click("Ask the gardener")
  expect his_words(tab) == "The gardener is thinking…"
  tab.click("Back to my run")
  wait(10s)
  expect score(tab)[1] == "0" and tab.is_visible("Retake (3)") and lined_up(tab) == opening
  expect tab.screen() == before
}

type Change = slide | strike | undo | restart | leave | use_stroke | visit | watch

fn make(tab: BrowserTab, change: Change) {
  match change {
    :slide => tab.type("Strength", "12")
    :strike => tab.press("s")
    :undo => tab.press("r")
    :restart => tab.press("n")
    :leave => tab.press("p")
    :use_stroke => tab.click("Use this stroke")
    :visit => go_to(tab, :maze)
    :watch => {
      tab.click("Watch the gardener's round")
      tab.click("Stop watching")
    }
  }
}

test "any change stops the gardener thinking, and takes his words away once he has spoken" {
  set_time_limit(120s)
  (change, has_spoken) = (each(Change.all), each(false, true))
  tab = open_game()
  play(tab, hoop_one)
  tab.press("p")
  tab.press("g")
  if has_spoken { wait(1s) }
  expect his_words(tab) == if has_spoken { leads_on } else { "The gardener is thinking…" }

  make(tab, change)
  if not is_practice(tab) { tab.press("p") }
  left = lined_up(tab)
  expect his_words(tab) == ""
  wait(1s)
  expect his_words(tab) == "" and lined_up(tab) == left
}

test "the gardener can't be asked in my own run, or while the balls roll" {
  tab = open_game()
  opening = lined_up(tab)
  tab.press("g")
  wait(1s)
  tab.press("p")
  expect his_words(tab) == "" and lined_up(tab) == opening
  tab.press("s")
  tab.press("g")
  expect his_words(tab) == "" and tab.is_disabled("Ask the gardener")
  wait(4s)
  expect his_words(tab) == "" and lined_up(tab) == opening
}
