import test_tabs { wait }
import ./helpers { open_game, score }

with test_tabs

test "a stroke plays with the sound on, and the sound stays off after a reload" {
  set_time_limit(120s)
  tab = open_game(has_sound: true)
  tab.click("Strike")
  wait(3s)
  expect score(tab)[1] == "1"
  tab.click("Mute")
  tab.reload()
  expect tab.attribute("Mute", "aria-pressed") == "true"
  tab.press("m")
  expect tab.attribute("Mute", "aria-pressed") == "false"
}
