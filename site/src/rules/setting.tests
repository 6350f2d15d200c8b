test "a setting takes either end of its slider, and changes nothing else" (
  shot: Shot,
  setting: Setting,
) {
  for value in [setting.least, setting.most] {
    changed = setting.set_in(shot, value) else panic("the slider can make this value")
    for other in Setting.all {
      expect other.value_in(changed) == if other == setting { value } else { other.value_in(shot) }
    }
  }
}

test "a setting refuses a value beyond its slider" (shot: Shot, setting: Setting) {
  expect setting.set_in(shot, setting.least - 0.5) is none
  expect setting.set_in(shot, setting.most + 0.5) is none
}
