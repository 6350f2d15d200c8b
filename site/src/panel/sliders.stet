// The sliders that set up a stroke.
import browser
import ../game
import ../presses/sliding
import ../rules/setting { Setting }
import ../rules/shot { Shot }

pub view Sliders() {
  <fieldset class="sliders" aria-label="Your stroke" disabled={not game.is_aiming}>
    for setting in Setting.all { <Slider setting={setting} shot={game.shown.shot}/> }
  </fieldset>
}

view Slider(setting: Setting, shot: Shot) {
  live reading = setting.reading(shot)

  <label class="slider">
    <span>{setting.label}</span>
    <span class="reading">{@reading}</span>
    <input
      type="range"
      aria-label={setting.label}
      aria-valuetext={@reading}
      min={setting.least}
      max={setting.most}
      step="0.5"
      value={setting.value_in(shot)}
      on.mount={sliding.listen(setting, element)}
      on.input={sliding.follow(setting, value)}
    />
  </label>
}
