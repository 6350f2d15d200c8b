import test_tabs { BoundingBox, BrowserTab, css, wait }
import ./helpers {
  go_to, line_up, lined_up, open_game, open_touch_screen, place_of, play, sliders, verdict,
}
import ./rules/sample_shots { hoop_one, hoop_three, hoop_two, opening_shot_in_vicarage, stroke }

with test_tabs

test "a window under 512 pixels high hides the tagline, and has Strike above the sliders" {
  set_time_limit(120s)
  (height, is_desktop) = each((512, true), (511, false))
  tab = open_game(size: (1280, height))
  expect tab.is_visible("Every stroke splits two balls. Leave yourself a partner farther on.")
    == is_desktop

  (button, settings) = (tab.bounding_box("Strike"), tab.bounding_box(css(".sliders")))
  expect (settings.y + settings.height <= button.y) == is_desktop
  expect (button.y + button.height <= settings.y) == not is_desktop

  (lawn, panel) = (tab.bounding_box(css(".court")), tab.bounding_box(css("aside")))
  expect lawn.x + lawn.width <= panel.x and panel.y < lawn.y + lawn.height
}

test "the buttons stay on the screen after your ball has rattled in a narrow gap" {
  set_time_limit(120s)
  tab = open_game()
  play(tab, stroke(50.5, 13.5, 90.5, 83.5))
  play(tab, stroke(336.0, 43.0, 84.5, 18.5))
  play(tab, stroke(223.0, 31.0, 82.5, 93.5))
  expect verdict(tab)[1]
    == "Your ball touched Red, but you'd already borrowed it on the way to hoop 3."
  expect tab.texts(css(".verdict .contacts li")) == ["Hit Red ×65", "Off the boards ×57"]

  (top, button) = (tab.bounding_box(css("main")), tab.bounding_box("Play again"))
  expect button.y + button.height - top.y < 800.0
}

// The last of these strokes has three rows of contacts.
fn crowd_the_panel(tab: BrowserTab) {
  go_to(tab, :maze)
  play(tab, stroke(16.0, 33.5, 81.0, 53.0))
  play(tab, stroke(148.5, -33.5, 96.0, 100.0))
  play(tab, stroke(351.0, 35.5, 100.0, 100.0))
}

test "at 1280 by 800, Practice, the forecast and the practice buttons need no scrolling" {
  set_time_limit(120s)
  tab = open_game(has_touch: each(false, true), has_few_frames: true)
  crowd_the_panel(tab)
  top = tab.bounding_box(css("main")).y
  button = tab.bounding_box("Practice")
  expect top == 0.0 and button.y + button.height <= 800.0

  tab.press("p")
  at_first = tab.bounding_box(css(".sliders"))
  for key in ["g", "r"] {
    tab.press(key)
    wait(1s)
    expect tab.bounding_box(css(".sliders")) == at_first
    for box in tab.bounding_boxes(css(".game button, .forecast, .forecast li, .gardener")) {
      expect 0.0 <= box.y and box.y + box.height <= 800.0
    }
  }
}

test "on a phone, nothing in practice overlaps or spills over the side" {
  set_time_limit(120s)
  tab = open_game(size: (each(320, 390), 800), has_touch: each(false, true), has_few_frames: true)
  crowd_the_panel(tab)
  for key in ["p", "r", "r", "r", "g"] {
    tab.press(key)
    wait(1s)
    expect not tab.overflows_horizontally(css("html, .game button, .gardener"))
    boxes = tab.bounding_boxes(
      css(".court, .game button, .gardener, .legend, .forecast, .verdict, .slider, .scorecard")
    )
    for at, box in boxes {
      expect not boxes[..at].any(other => inside(other).overlaps(box))
    }
  }
}

// Boxes that only touch don't overlap, however their edges are rounded.
fn inside(box: BoundingBox) -> BoundingBox {
  BoundingBox { ..box, y: box.y + 0.1, height: box.height - 0.2 }
}

// The rest play on phones, most of them held sideways, and scroll only by swiping.
data Phone { tab: BrowserTab, width: F64, height: F64 }

fn Phone.new(size: (Int, Int)) -> Phone {
  Phone { tab: open_touch_screen(size.0, size.1), width: F64(size.0), height: F64(size.1) }
}

fn Phone.scrolled(self) -> F64 { -@tab.bounding_box(css("body")).y }

// Being under Strike or the lawn doesn't count.
fn Phone.shows(self, target: Str) -> Bool {
  box = @tab.bounding_box(target)
  0.0 <= box.y
    and box.y + box.height <= @height
    and 0.0 <= box.x
    and box.x + box.width <= @width
    and lawn_and_strike
      .map(it => @tab.bounding_box(it))
      .all(it => it == box or not it.overlaps(box))
}

// The finger goes 200 pixels. It lands beside the lawn, or under it if the phone is upright.
fn Phone.swipe(self, is_up: Bool) {
  lawn = @tab.bounding_box(css(".court"))
  reach = if is_up { -200.0 } else { 200.0 }
  (x, y) = if @width > @height {
    ((lawn.x + lawn.width + @width) / 2.0, (@height - reach) / 2.0)
  } else {
    (@width / 2.0, max((@height - reach) / 2.0, lawn.y + lawn.height + 15.0))
  }

  from = @scrolled() + y
  @tab.finger_down(css("body"), x, from)
  @tab.finger_move(css("body"), x, from + reach)
  @tab.finger_up()
}

// Swipes toward the targets, until they're all on the screen together.
fn Phone.reach(self, targets: [Text]) {
  for _ in 0..12 {
    if targets.all(it => @shows(it)) { return }
    @swipe(targets.map(it => @tab.bounding_box(it)).any(box => box.y + box.height > @height))
  }

  expect targets.filter(it => not @shows(it)) == []
}

// A double tap goes by the real clock, which `wait` doesn't move. So a tap in the margin comes
// first, or this one could be dropped as the second of two.
fn Phone.press(self, target: Str) {
  @reach([target])
  @tab.finger_down(css("body"), 1.0, @scrolled() + @height - 2.0)
  @tab.finger_up()
  @tab.tap(target)
  wait(if target == "Strike" { 4s } else { 1s })
}

const lawn_and_strike: List<Text> = [css(".court"), css(".buttons .primary")]

test "swipes bring the lawn and Strike together, reach everything else, and leave the stroke" {
  set_time_limit(120s)
  phone = Phone(each((667, 375), (740, 360), (800, 360), (844, 390), (932, 430)))
  phone.reach(lawn_and_strike)
  for target in sliders + ["Practice", css(".diagram .hoop:nth-of-type(2)"), css("#gardens")] {
    phone.reach([target])
  }

  expect lined_up(phone.tab) == opening_shot_in_vicarage
  expect not phone.tab.overflows_horizontally(css("html"))
}

test "a ring is dragged, the phone is turned and back, and a round is played" {
  set_time_limit(120s)
  phone = Phone((740, 360))
  tab = phone.tab
  phone.reach(lawn_and_strike)
  (scrolled, ring) = (phone.scrolled(), place_of(tab, ".guide.red .ring"))
  tab.finger_down(css(".court"), 246.0, 326.0)
  tab.finger_move(css(".court"), 260.0, 240.0)
  tab.finger_up()
  expect phone.scrolled() == scrolled and place_of(tab, ".guide.red .ring") != ring

  for (shot, headline) in [
    (hoop_one, "Hoop 1 passed"),
    (hoop_two, "Hoop 2 passed"),
    (hoop_three, "A full round!"),
  ] {
    line_up(tab, shot)
    tab.resize(360, 740)
    tab.resize(740, 360)
    phone.reach(lawn_and_strike)
    phone.press("Strike")
    expect verdict(tab)[0] == headline
  }

  phone.press("Practice")
  for button in ["Ask the gardener", "Use this stroke", "Back to my run"] { phone.reach([button]) }
}

// These are the smallest and largest phones, one with its browser's bars showing, each side of the
// width where the layout changes, a small tablet, and two that are upright.
const screens: List<(Int, Int)> = [
  (568, 320), (956, 440), (740, 290), (831, 384), (832, 384), (800, 600), (375, 667), (430, 932),
]

test "on any phone, swipes and taps alone play a round, and show each stroke whole" {
  set_time_limit(120s)
  phone = Phone(each(screens))
  for played in 0..3 {
    for button in ["Practice", "Ask the gardener"] { phone.press(button) }
    if played == 0 {
      phone.reach(lawn_and_strike)
      phone.reach(["Strength"])
    }

    expect not phone.tab.overflows_horizontally(css("html"))
    phone.press("Use this stroke")
    phone.reach(lawn_and_strike)
    phone.press("Strike")
    expect not phone.tab.overflows_horizontally(css("html, .game button"))
    (game, lawn) = (phone.tab.bounding_box(css(".game")), phone.tab.bounding_box(css(".court")))
    expect game.height - lawn.height >= 200.0
  }

  expect verdict(phone.tab)[0] == "A full round!"
  phone.press("Replay it on the lawn")

  // The page scrolls to the lawn, which a browser does to the nearest whole pixel.
  lawn = phone.tab.bounding_box(css(".court"))
  expect -0.5 <= lawn.y and lawn.y + lawn.height <= phone.height
  for button in ["Stop watching", "Next: Rectory", "How to play"] { phone.press(button) }
}
