// Plays on a phone that's held sideways, and scrolls only by swiping.
import test_tabs { BrowserTab, css, wait }
import ./helpers { line_up, lined_up, open_touch_screen, place_of, stroke, verdict }

with test_tabs

data Phone { tab: BrowserTab, width: F64, height: F64 }

fn open_phone(size: (Int, Int)) -> Phone {
  Phone { tab: open_touch_screen(size.0, size.1), width: F64(size.0), height: F64(size.1) }
}

fn Phone.scrolled(self) -> F64 { -@tab.bounding_box(css("body")).y }

fn Phone.shows(self, target: Str) -> Bool {
  box = @tab.bounding_box(target)
  0.0 <= box.y and box.y + box.height <= @height and 0.0 <= box.x and box.x + box.width <= @width
}

// The finger goes 200 pixels, halfway between the lawn and the right of the screen.
fn Phone.swipe(self, is_up: Bool) {
  lawn = @tab.bounding_box(css(".court"))
  x = (lawn.x + lawn.width + @width) / 2.0
  (middle, reach) = (@scrolled() + @height / 2.0, if is_up { 100.0 } else { -100.0 })
  @tab.finger_down(css("body"), x, middle + reach)
  @tab.finger_move(css("body"), x, middle - reach)
  @tab.finger_up()
}

// Swipes toward the first of the targets, until they're all on the screen together.
fn Phone.reach(self, targets: [Text]) {
  for _ in 0..12 {
    if targets.all(it => @shows(it)) { return }
    @swipe(@tab.bounding_box(targets[0]).y > 0.0)
  }

  expect targets.filter(it => not @shows(it)) == []
}

const lawn_and_strike: List<Text> = [css(".court"), css("#strike")]
const sliders: List<Text> = ["Placement", "Aim", "Follow-through", "Strength"]

test "swipes bring the lawn and Strike together, reach everything else, and leave the stroke" {
  set_time_limit(120s)
  phone = open_phone(each((667, 375), (740, 360), (800, 360), (844, 390), (932, 430)))
  phone.reach(lawn_and_strike)
  for target in sliders + ["Practice", css(".diagram .hoop:nth-of-type(2)"), css("#gardens")] {
    phone.reach([target])
  }

  expect lined_up(phone.tab) == stroke(63.0, 30.0, 40.0, 50.0)
  expect not phone.tab.overflows_horizontally(css("html"))
}

test "a ring is dragged, the phone is turned and back, and a round is played" {
  set_time_limit(120s)
  phone = open_phone((740, 360))
  tab = phone.tab
  phone.reach(lawn_and_strike)
  (scrolled, ring) = (phone.scrolled(), place_of(tab, ".guide.red .ring"))
  tab.finger_down(css(".court"), 246.0, 326.0)
  tab.finger_move(css(".court"), 260.0, 240.0)
  tab.finger_up()
  expect phone.scrolled() == scrolled and place_of(tab, ".guide.red .ring") != ring

  for (shot, headline) in [
    (stroke(64.5, 8.0, 89.0, 70.0), "Hoop 1 passed"),
    (stroke(77.0, -20.0, 46.0, 50.0), "Hoop 2 passed"),
    (stroke(262.5, -20.0, 89.0, 5.0), "A full round!"),
  ] {
    line_up(tab, shot)
    tab.resize(360, 740)
    tab.resize(740, 360)
    phone.reach(lawn_and_strike)
    tab.tap("Strike")
    wait(4s)
    expect verdict(tab)[0] == headline
  }

  phone.reach(["Practice"])
  tab.tap("Practice")
  for button in ["Ask the gardener", "Use this stroke", "Back to my run"] { phone.reach([button]) }
}
