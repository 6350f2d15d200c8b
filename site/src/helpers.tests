import test_tabs { BrowserTab, css, open_blank_tab, open_tab, wait }
import ./rules/gardens { Garden }
import ./rules/par { gardeners_round }
import ./rules/sample_shots { stroke }
import ./rules/shot { Shot }

// Sound needs a real browser, where a test has to sit through every frame.
pub fn open_muted() -> BrowserTab {
  tab = open_tab("/")
  tab.store(:local, "muted", "true")
  tab
}

pub fn open_touch_screen(width: Int, height: Int) -> BrowserTab {
  tab = open_blank_tab()
  tab.add_touch_screen()
  tab.resize(width, height)
  tab.store(:local, "muted", "true")
  tab.visit("/")
  tab.set_frame_rate(10)
  tab
}

pub fn go_to(tab: BrowserTab, garden: Garden) {
  tab.click(css(".gardens .title", text: garden.title))
}

pub fn line_up(tab: BrowserTab, shot: Shot) {
  tab.type("Placement", "{shot.line}")
  tab.type("Aim", "{shot.aim}")
  tab.type("Follow-through", "{shot.follow_through}")
  tab.type("Strength", "{shot.strength}")
}

pub fn play(tab: BrowserTab, shot: Shot) {
  line_up(tab, shot)
  tab.click("Strike")
  wait(4s)
}

pub fn play_like_gardener(tab: BrowserTab, garden: Garden, strokes: Int) {
  for shot in gardeners_round(garden)[..strokes] { play(tab, shot) }
}

pub fn lined_up(tab: BrowserTab) -> Shot {
  [line, aim, strength, follow_through] = ["Placement", "Aim", "Strength", "Follow-through"].map(
    slider => tab.value(slider).to_float() else panic("a slider has no number")
  ) else panic("there are four sliders")
  stroke(line, aim, strength, follow_through)
}

pub fn is_practice(tab: BrowserTab) -> Bool { tab.is_visible("Back to my run") }

pub fn verdict(tab: BrowserTab) -> List<Text> { tab.texts(css(".verdict h2, .verdict .detail")) }

// What the stroke would earn, and then its contacts.
pub fn forecast(tab: BrowserTab) -> List<Text> { tab.texts(css(".forecast h3, .forecast li")) }

// The hoops, the strokes and the par.
pub fn score(tab: BrowserTab) -> List<Text> { tab.texts(css(".score dd")) }

pub fn readings(tab: BrowserTab) -> List<Text> { tab.texts(css(".reading")) }

// A star or a tick has no text.
pub fn badges(tab: BrowserTab) -> List<Text> { tab.texts(css(".progress")) }

pub fn has_star(tab: BrowserTab, garden: Garden) -> Bool {
  tab.count(css(".gardens [role=tab]:nth-child({Int(garden) + 1}) .star")) == 1
}

pub fn caption(tab: BrowserTab) -> List<Text> { tab.texts(css("figcaption p")) }

// Where something on the lawn is drawn, as "x y".
pub fn place_of(tab: BrowserTab, selector: Str) -> Text {
  transform = tab.attribute(css(".court {selector}"), "transform") else panic("it has no transform")
  transform.replace("translate(", "").replace(")", "")
}
