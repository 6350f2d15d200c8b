import json
import test_tabs { BrowserTab, css }
import ./helpers { badges, caption, go_to, open_muted, play }
import ./rules/par { gardeners_round }
import ./rules/shot { Shot }

with test_tabs

fn open_with(saved: Str) -> BrowserTab {
  tab = open_muted()
  tab.store(:local, "longest-runs", saved)
  tab.reload()
  tab
}

fn has_star(tab: BrowserTab, garden: Garden) -> Bool {
  tab.count(css(".gardens [role=tab]:nth-child({Int(garden) + 1}) .star")) == 1
}

// The Vicarage has the gardener's round, and the Rectory has this in place of its list.
fn open_with_rectory(entry: Str) -> BrowserTab {
  vicarage = json.encode(gardeners_round(:vicarage))
  open_with(`{"shots":{"vicarage":` + vicarage + `,"rectory":` + entry + "}}")
}

fn rectory_round_with(setting: Str, changed: Str) -> Text {
  round = json.encode(gardeners_round(:rectory))
  expect round.contains(setting)
  round.replace(setting, changed)
}

test "a damaged shot cuts its own garden's record short, and no other, even at the next save" {
  set_time_limit(120s)
  tab = open_with_rectory(
    each(
      rectory_round_with(`"strength":72`, `"strength":720`),
      rectory_round_with(`"aim":14,`, ""),
      rectory_round_with(`"strength":72`, `"strength":"hard"`),
    )
  )
  go_to(tab, :rectory)
  expect has_star(tab, :vicarage) and badges(tab)[1] == "1/4"
  expect caption(tab) == ["Fig. 2. Rectory: 1 of 4 hoops in 2 strokes."]

  go_to(tab, :maze)
  play(tab, Shot { line: 70.5, aim: 7.0, strength: 100.0, follow_through: 80.0 })
  tab.reload()
  expect has_star(tab, :vicarage) and badges(tab)[1..] == ["1/4", "0/3", "0/6", "0/4", "0/4", "1/5"]
}

test "a garden whose entry isn't a list has no record, and the others keep theirs" {
  tab = open_with_rectory("7")
  go_to(tab, :rectory)
  expect has_star(tab, :vicarage) and caption(tab) == ["Fig. 2. Rectory: no run yet."]
}
