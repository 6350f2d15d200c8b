import json
import test_tabs { BrowserTab, css, wait }
import ./helpers {
  badges, caption, go_to, has_star, line_up, open_game, play, play_like_gardener, records_text,
  score, store_record, store_records,
}
import ./rules/gardens { Garden }
import ./rules/par { gardeners_round }
import ./rules/sample_shots { feeble_tap, hoop_one, hoop_three, hoop_two, stroke }
import ./rules/shot { Shot }

with test_tabs

// par.tests runs as native code, whose sines needn't round as the page's do.
test "the page itself finds that each garden's par round earns its star" {
  set_time_limit(120s)
  tab = open_game()
  rounds = Garden.all.map(garden => (garden, json.encode(gardeners_round(garden))))
  store_records(tab, records_text(rounds))
  expect tab.count(css(".progress.star")) == 7
}

test "a winning stroke earns its star even if the page is left before the balls stop" {
  set_time_limit(120s)
  tab = open_game()
  play_like_gardener(tab, :vicarage, 2)
  line_up(tab, hoop_three)
  tab.click("Strike")
  tab.hide()
  wait(1m)
  tab.close()
  expect open_game().count(css(".progress.star")) == 1
}

test "two tabs that play at once both keep their records" {
  (first, second) = (open_game(), open_game())
  go_to(second, :maze)
  line_up(first, hoop_one)
  line_up(second, gardeners_round(:maze)[0])
  first.click("Strike")
  second.click("Strike")
  wait(4s)
  expect badges(first) == ["1/3", "0/4", "0/3", "0/6", "0/4", "0/4", "1/5"]
  expect badges(second) == badges(first)
}

test "a run that's shorter than another tab's record leaves that record alone" {
  set_time_limit(120s)
  (first, second) = (open_game(), open_game())
  play_like_gardener(first, :vicarage, 1)
  line_up(first, hoop_two)
  line_up(second, feeble_tap)
  first.click("Strike")
  second.click("Strike")
  wait(4s)
  expect badges(first)[0] == "2/3" and badges(second)[0] == "2/3"
}

test "the game goes on when nothing can be saved" {
  tab = open_game()
  tab.set_storage_full(true)
  go_to(tab, :rectory)
  play_like_gardener(tab, :rectory, 2)
  expect score(tab) == ["1 of 4", "2", "5"]
}

test "a saved record is ruled on afresh, and saved nonsense is ignored" {
  tab = open_game()
  store_record(tab, :vicarage, [feeble_tap] + gardeners_round(:vicarage))
  tab.store(:local, "garden", "moon")
  tab.reload()
  expect badges(tab)[0] == "0/3" and score(tab) == ["0 of 3", "0", "3"]

  store_records(tab, "[not json")
  tab.reload()
  play_like_gardener(tab, :vicarage, 1)
  expect badges(tab)[0] == "1/3"
}

fn reload_with(tab: BrowserTab, records: Str) {
  store_records(tab, records)
  tab.reload()
}

// The Vicarage has the gardener's round, and the Rectory has this in place of its list.
fn records_with_rectory(entry: Text) -> Text {
  records_text([(:vicarage, json.encode(gardeners_round(:vicarage))), (:rectory, entry)])
}

fn rectory_round_with(setting: Str, changed: Str) -> Text {
  round = json.encode(gardeners_round(:rectory))
  expect round.contains(setting)
  round.replace(setting, changed)
}

test "a damaged shot cuts its own garden's record short, and no other, even at the next save" {
  set_time_limit(120s)
  damaged = each(
    rectory_round_with(`"strength":72`, `"strength":720`),
    rectory_round_with(`"aim":14,`, ""),
    rectory_round_with(`"strength":72`, `"strength":"hard"`),
  )
  tab = open_game()
  reload_with(tab, records_with_rectory(damaged))
  go_to(tab, :rectory)
  expect has_star(tab, :vicarage) and badges(tab)[1] == "1/4"
  expect caption(tab) == ["Fig. 2. Rectory: 1 of 4 hoops in 2 strokes."]

  go_to(tab, :maze)
  play(tab, stroke(70.5, 7.0, 100.0, 80.0))
  tab.reload()
  expect has_star(tab, :vicarage) and badges(tab)[1..] == ["1/4", "0/3", "0/6", "0/4", "0/4", "1/5"]
}

test "a garden whose entry isn't a list has no record, and the others keep theirs" {
  tab = open_game()
  reload_with(tab, records_with_rectory("7"))
  go_to(tab, :rectory)
  expect has_star(tab, :vicarage) and caption(tab) == ["Fig. 2. Rectory: no run yet."]
}

table Setting    | too_low: Str | too_high: Str {
  line           | "-0.5"       | "360.5"
  aim            | "-45.5"      | "45.5"
  strength       | "9.5"        | "100.5"
  follow_through | "-0.5"       | "100.5"
}

// None of these is a setting, a shot or a list that starts with a shot.
const junk: List<Text> = [
  "null",
  "true",
  `"50"`,
  `"NaN"`,
  `"\ud800"`,
  "1e999",
  "[50]",
  "\{}",
  `{"a":1,"a":2}`,
  "[".repeat(200) + "]".repeat(200),
]

type Junk = Size where it < 10

type Harm =
  | missing(Setting)
  | too_low(Setting)
  | too_high(Setting)
  | as_setting(Setting, Junk)
  | as_shot(Junk)
  | as_list(Junk)

data Damage { garden: Garden, at: u8, harm: Harm }
type Damages = List<Damage> where it.size <= 4

// The shot's text with another value for one setting, or without that setting.
fn rewritten(shot: Shot, changed: Setting, value: Str?) -> Text {
  values = [shot.line, shot.aim, shot.strength, shot.follow_through]
  var members = List<Text>()
  for setting in Setting.all {
    written: Text = if setting == changed { value else continue } else { "{values[Int(setting)]}" }
    members.push("\"{setting.name}\":{written}")
  }

  "\{{members.join(",")}}"
}

// The gardener's round as damaged text, and how many of its shots come before any damage.
fn damaged_round(garden: Garden, damages: [Damage]) -> (Text, Int) {
  round = gardeners_round(garden)
  var shots = round.map(shot => json.encode(shot)), whole = round.size
  for damage in damages.filter(it => it.garden == garden) {
    at = Int(damage.at) % round.size
    whole = min(whole, at)
    shots[at] = match damage.harm {
      :missing(setting) => rewritten(round[at], setting, none)
      :too_low(setting) => rewritten(round[at], setting, setting.too_low)
      :too_high(setting) => rewritten(round[at], setting, setting.too_high)
      :as_setting(setting, which) => rewritten(round[at], setting, junk[which])
      :as_shot(which) => junk[which]
      :as_list(which) => return (junk[which], 0)
    }
  }

  ("[{shots.join(",")}]", whole)
}

fn expect_records(tab: BrowserTab, strokes: [Int]) {
  for garden in Garden.all {
    is_whole = strokes[Int(garden)] == par.par(garden)
    expect has_star(tab, garden) == is_whole
    if is_whole { continue }
    go_to(tab, garden)
    expect tab.count(css(".diagram .number")) == strokes[Int(garden)]
  }
}

test "whatever is damaged, each garden keeps its own shots up to that, before and after a save" (
  damages: Damages,
  played: Garden,
) {
  set_time_limit(120s)
  rounds = Garden.all.map(garden => damaged_round(garden, damages))
  tab = open_game()
  reload_with(tab, records_text(Garden.all.map(garden => (garden, rounds[Int(garden)].0))))
  var strokes = rounds.map(round => round.1)
  expect_records(tab, strokes)

  // A miss is a record only where there's none.
  go_to(tab, played)
  line_up(tab, feeble_tap)
  tab.click("Strike")
  tab.reload()
  strokes[Int(played)] = max(strokes[Int(played)], 1)
  expect_records(tab, strokes)
}

test "text that can't be read garden by garden gives no records, and is kept at the next save" {
  cut_off = `{"shots":{"vicarage":` + json.encode(gardeners_round(:vicarage))
  tab = open_game()
  reload_with(tab, cut_off)
  expect badges(tab) == ["0/3", "0/4", "0/3", "0/6", "0/4", "0/4", "0/5"]
  play(tab, hoop_one)
  expect badges(tab)[0] == "1/3" and tab.stored(:local, "longest-runs.unread") == cut_off
}
