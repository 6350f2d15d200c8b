import test_tabs { BrowserTab, css }
import ./helpers {
  caption, go_to, open_game, open_touch_screen, play, play_like_gardener, store_record,
}
import ./rules/sample_shots { feeble_tap, hoop_one, hoop_three, hoop_two, stroke }

with test_tabs

fn line_of(tab: BrowserTab, ball: Str) -> Text? {
  tab.attribute(css(".diagram .arrow.{ball} polyline"), "points")
}

test "before any run, the diagram is just the garden" {
  tab = open_game()
  expect caption(tab) == ["Fig. 1. Vicarage: no run yet."]
  expect tab.attribute(css(".diagram .hoop:nth-of-type(2) > g"), "transform")
    == "translate(400.0 200.0) rotate(30.0)"
  expect tab.count(css(".diagram .hoop")) == 3 and tab.count(css(".diagram .stroke")) == 0
}

test "the diagram draws each ball's path, through a bounce, and where the run ended" {
  tab = open_game()

  // Red has 190 units to roll west. It meets the boards after 119, and gets back 0.7 of the other
  // 71. Your ball has 10 units to roll after it.
  play(tab, stroke(270.0, 0.0, 40.0, 0.0))
  expect line_of(tab, "red") == "130.0,385.0 11.0,385.0 60.7,385.0"
  expect line_of(tab, "white") == "152.0,385.0 142.0,385.0"
  expect tab.attribute(css(".diagram .number"), "transform") == "translate(152.0 385.0)"
  expect tab.attribute(css(".diagram .ending"), "transform") == "translate(142.0 385.0)"
  expect caption(tab) == ["Fig. 1. Vicarage: 0 of 3 hoops in 1 stroke."]
}

test "the longest run stays drawn through a shorter one, with each stroke accounted for" {
  set_time_limit(120s)
  tab = open_game()
  go_to(tab, :rectory)
  play_like_gardener(tab, :rectory, 3)
  play(tab, feeble_tap)
  tab.click("Play again")
  play_like_gardener(tab, :rectory, 1)
  expect caption(tab) == ["Fig. 2. Rectory: 2 of 4 hoops in 4 strokes."]
  expect tab.texts(css(".diagram .number")) == ["1", "2", "3", "4"]
  expect tab.texts(css(".diagram .hoop.passed")) == ["1", "2"]
  expect tab.count(css(".diagram .ending")) == 1
  expect tab.count(css(".diagram .knocked")) == 1
    and tab.count(css(".diagram .knocked.yellow")) == 1
  expect tab.texts(css(".strokes p")) == [
    "From Red. Scored, and borrowed it again.",
    "From Red. Borrowed Yellow, which was fresh.",
    "From Yellow. Scored, and borrowed it again.",
    "From Yellow. Your ball didn't pass hoop 3, and hit no fresh ball.",
  ]
  expect tab.texts(css(".strokes .counts")) == ["Through hoop 1", "Hit Yellow", "Through hoop 2"]
}

test "pointing at a stroke picks it out, until the garden changes" {
  tab = open_game()
  play_like_gardener(tab, :vicarage, 3)
  expect caption(tab) == ["Fig. 1. Vicarage: a full round in 3 strokes."]
  tab.focus(css(".strokes > li:nth-child(2)"))
  expect tab.texts(css(".diagram .faint .number")) == ["1", "3"]
  go_to(tab, :maze)
  go_to(tab, :vicarage)
  expect tab.count(css(".diagram .faint")) == 0
}

test "a finger that scrolls past the strokes picks none out" {
  set_time_limit(120s)
  tab = open_touch_screen(390, 800)
  play_like_gardener(tab, :vicarage, 2)
  second = css(".strokes > li:nth-child(2)")
  tab.finger_down(second, 100.0, 10.0)
  tab.finger_move(second, 100.0, -100.0)
  tab.finger_up()
  expect tab.count(css(".diagram .faint")) == 0
}

type Pointing = hover | focus | tap | swipe
type Leaving = moving_on | new_record

test "a stroke is picked out only while it's pointed at, however that begins and ends" {
  set_time_limit(120s)
  (pointing, leaving) = (each(Pointing.all), each(Leaving.all))
  tab = open_game(size: (1280, 2000))
  store_record(tab, :vicarage, [hoop_one, hoop_two, hoop_three])
  third = css(".strokes > li:nth-child(3)")
  match pointing {
    :hover => tab.hover(third)
    :focus => tab.focus(third)
    :tap => tab.tap(third)
    :swipe => {
      tab.finger_down(third, 100.0, 10.0)
      tab.finger_move(third, 100.0, -100.0)
      tab.finger_up()
    }
  }

  if pointing != :swipe {
    expect tab.texts(css(".diagram .faint .number")) == ["1", "2"]
  }

  match leaving {
    :moving_on if pointing is :tap | :swipe => tab.tap(css("h1"))
    :moving_on => tab.click(css("h1"))
    :new_record => store_record(tab, :vicarage, [hoop_one, hoop_two])
  }

  expect tab.count(css(".diagram .faint")) == 0
}
