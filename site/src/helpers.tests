import json
import test_tabs { BrowserTab, css, open_blank_tab, wait }
import ./rules/gardens { Garden }
import ./rules/par { gardeners_round }
import ./rules/sample_shots { stroke }
import ./rules/shot { Shot }

// Tabs share what's saved, unless they name different browsers. Sound needs a real browser, where a
// test has to sit through every frame, so it's off unless it's asked for. A long test of fingers or
// layout runs there anyway, and is quicker with fewer frames.
pub fn open_game(
  size: (Int, Int) = (1280, 800),
  has_touch: Bool = false,
  has_sound: Bool = false,
  has_few_frames: Bool = false,
  browser: Str = "tab",
) -> BrowserTab {
  tab = open_blank_tab(browser: browser)
  if has_touch { tab.add_touch_screen() }
  if not has_sound { tab.store(:local, "muted", "true") }
  tab.resize(size.0, size.1)
  tab.visit("/")
  if has_few_frames { tab.set_frame_rate(10) }
  tab
}

pub fn open_touch_screen(width: Int, height: Int) -> BrowserTab {
  open_game(size: (width, height), has_touch: true, has_few_frames: true)
}

// The key and the shape are spelled out here, since players' browsers have records saved just so.
pub fn stored_records(tab: BrowserTab) -> Text? { tab.stored(:local, "longest-runs") }
pub fn store_records(tab: BrowserTab, text: Str) { tab.store(:local, "longest-runs", text) }

// Each garden's entry is given as text, so that it can be damaged.
pub fn records_text(entries: [(Garden, Text)]) -> Text {
  `{"shots":{` + entries.map(((garden, entry)) => "\"{garden.name}\":{entry}").join(",") + "}}"
}

// This replaces all of the records with one.
pub fn store_record(tab: BrowserTab, garden: Garden, shots: List<Shot>) {
  store_records(tab, records_text([(garden, json.encode(shots))]))
}

pub fn go_to(tab: BrowserTab, garden: Garden) {
  tab.click(css(".gardens .title", text: garden.title))
}

pub const sliders: List<Text> = ["Placement", "Aim", "Follow-through", "Strength"]

pub fn line_up(tab: BrowserTab, shot: Shot) {
  tab.type("Placement", "{shot.line}")
  tab.type("Aim", "{shot.aim}")
  tab.type("Follow-through", "{shot.follow_through}")
  tab.type("Strength", "{shot.strength}")
}

// Waits for the balls to stop.
pub fn strike(tab: BrowserTab) {
  tab.click("Strike")
  wait(4s)
}

pub fn play(tab: BrowserTab, shot: Shot) {
  line_up(tab, shot)
  strike(tab)
}

pub fn play_like_gardener(tab: BrowserTab, garden: Garden, strokes: Int) {
  for shot in gardeners_round(garden)[..strokes] { play(tab, shot) }
}

pub fn lined_up(tab: BrowserTab) -> Shot {
  [line, aim, strength, follow_through] = ["Placement", "Aim", "Strength", "Follow-through"].map(
    slider => tab.value(slider).to_float() else panic("a slider has no number")
  ) else panic("there are four sliders")
  stroke(line, aim, strength, follow_through)
}

pub fn is_practice(tab: BrowserTab) -> Bool { tab.is_visible("Back to my run") }

pub fn verdict(tab: BrowserTab) -> List<Text> { tab.texts(css(".verdict h2, .verdict .detail")) }

// What the stroke would earn, and then its contacts.
pub fn forecast(tab: BrowserTab) -> List<Text> { tab.texts(css(".forecast h3, .forecast li")) }

// The hoops, the strokes and the par.
pub fn score(tab: BrowserTab) -> List<Text> { tab.texts(css(".score dd")) }

pub fn readings(tab: BrowserTab) -> List<Text> { tab.texts(css(".reading")) }

// A star or a tick has no text.
pub fn badges(tab: BrowserTab) -> List<Text> { tab.texts(css(".progress")) }

pub fn has_star(tab: BrowserTab, garden: Garden) -> Bool {
  tab.count(css(".gardens [role=tab]:nth-child({Int(garden) + 1}) .star")) == 1
}

pub fn caption(tab: BrowserTab) -> List<Text> { tab.texts(css("figcaption p")) }

// Where something on the lawn is drawn, as "x y".
pub fn place_of(tab: BrowserTab, selector: Str) -> Text {
  transform = tab.attribute(css(".court {selector}"), "transform") else panic("it has no transform")
  transform.replace("translate(", "").replace(")", "")
}
