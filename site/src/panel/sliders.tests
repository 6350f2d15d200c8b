import test_tabs
import ../helpers { line_up, open_game, readings, strike, verdict }
import ../rules/sample_shots { stroke }

with test_tabs

test "two strengths that read alike can do different things" {
  tab = open_game()
  line_up(tab, stroke(64.5, 8.0, 61.5, 70.0))
  expect readings(tab)[3] == "62%"
  strike(tab)
  expect verdict(tab)[1] == "Your ball didn't pass hoop 1, and hit no fresh ball."

  tab.click("Retake (3)")
  tab.type("Strength", "62")
  expect readings(tab)[3] == "62%"
  strike(tab)
  expect verdict(tab)[0] == "Hoop 1 passed" and tab.is_visible("Retake (2)")
}

test "a follow-through is named by its rounded reading" {
  tab = open_game()
  for (setting, reading) in [
    (24.0, "stop shot, 24%"),
    (24.5, "drive, 25%"),
    (49.0, "drive, 49%"),
    (49.5, "half roll, 50%"),
    (74.0, "half roll, 74%"),
    (74.5, "full roll, 75%"),
  ] {
    tab.type("Follow-through", "{setting}")
    expect readings(tab)[2] == reading
  }
}
