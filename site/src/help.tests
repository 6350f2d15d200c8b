import test_tabs { css }
import ./helpers { open_game }

with test_tabs

test "the rules say that any touch is a hit" {
  tab = open_game()
  tab.click("How to play")
  rule = "any touch between your ball and another is a hit, whichever ran into which."
  expect tab.has_text(css("dialog"), rule)
}

test "the rules say that runs are kept" {
  tab = open_game()
  tab.click("How to play")
  expect tab.has_text(css("dialog"), "Your runs are kept in this browser.")
}

test "the rules explain practice, and list its keys" {
  tab = open_game()
  tab.click("How to play")
  for words in [
    "Undo is unlimited",
    "forecast",
    "Use this stroke",
    "Ask the gardener, in practice",
  ] {
    expect tab.has_text(css("dialog"), words)
  }
}
