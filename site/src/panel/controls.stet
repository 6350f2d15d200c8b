// The sliders that set up a stroke, and the buttons that play it.
import browser
import icons { Icon }
import ../game
import ../rules/shot { Aim, Bearing, FollowThrough, Shot, Strength, least_strength, widest_aim }
import ../watching

pub view Sliders() {
  live lined_up = game.shown.shot

  <fieldset
    class="sliders"
    aria-label="Your stroke"
    disabled={not game.is_aiming}
    on.mount={watch_presses()}
  >
    <Slider
      label="Placement"
      reading={degrees(@lined_up.line)}
      range={(0.0, 360.0)}
      setting={@lined_up.line}
      on.slide={game.show_preview(Shot { ..@lined_up, line: Bearing.of(value) else return })}
    />
    <Slider
      label="Aim"
      reading={aim_reading(@lined_up.aim)}
      range={(-widest_aim, widest_aim)}
      setting={@lined_up.aim}
      on.slide={game.show_preview(Shot { ..@lined_up, aim: Aim.of(value) else return })}
    />
    <Slider
      label="Follow-through"
      reading={follow_through_reading(@lined_up.follow_through)}
      range={(0.0, 100.0)}
      setting={@lined_up.follow_through}
      on.slide={game.show_preview(Shot {
        ..@lined_up,
        follow_through: FollowThrough.of(value) else return,
      })}
    />
    <Slider
      label="Strength"
      reading={percent(@lined_up.strength)}
      range={(least_strength, 100.0)}
      setting={@lined_up.strength}
      on.slide={game.show_preview(Shot { ..@lined_up, strength: Strength.of(value) else return })}
    />
  </fieldset>
}

// A key or a click in the middle of a slide acts on the stroke that's showing.
fn watch_presses() {
  window.on_keydown(_ => game.accept_preview(), capture: true)
  window.on_click(_ => game.accept_preview(), capture: true)
}

// The browser's slider jumps to a finger as it lands, before anyone knows whether it has come to
// scroll. So a finger lines nothing up until it lifts.
type Finger =
  | away
  | resting(tapped: F64?)
  | braking  // It landed to stop a page that was gliding, so it isn't a tap.
  | sliding
  | lost  // The slider is no longer this finger's to set.

// A mouse sets the slider at once, but can lose it as a finger does.
type Mouse = up | down | lost

// `on.slide` has to show the setting as a preview, which this then accepts or drops.
view Slider(label: Str, reading: Str, range: (F64, F64), setting: F64, on.slide: F64) {
  var finger = Finger.away
  var mouse = Mouse.up

  task let_go {
    restart on game.stroke_in_hand

    lose_finger()
    if @mouse == :down { @mouse = :lost }
  }

  fn watch(input: HTMLElement) {
    input.on_pointerdown(event => if event.pointer_type == "mouse" and event.button == 0 {
      @mouse = :down
    })

    window.on_pointerup(event => if event.pointer_type == "mouse" { @mouse = :up })
    input.on_touchstart(event => land(event), passive: false)
    input.on_touchmove(
      _ => if @finger is :resting(_) | :braking { @finger = :sliding },
      passive: true,
    )
    input.on_pointercancel(_ => lose_finger())
    input.on_touchend(event => lift(event))
    input.on_touchcancel(event => lift(event))
  }

  // A touch can't be cancelled if the page is moving, whether it glides or another finger has it.
  fn land(event: TouchEvent) {
    if @finger != :away { return }
    @finger = if event.cancelable {
      :resting(none)
    } else if event.touches.size == 1 {
      :braking
    } else {
      :lost
    }
  }

  fn follow(value: F64) {
    match @finger {
      :away if @mouse == :lost => {}
      :away => {
        on.slide(value)
        game.accept_preview()
      }
      :resting(_) => @finger = :resting(value)
      :sliding => on.slide(value)
      :braking | :lost => {}
    }
  }

  fn lose_finger() {
    if @finger == :sliding { game.drop_preview() }
    if @finger != :away { @finger = :lost }
  }

  fn lift(event: TouchEvent) {
    if not event.target_touches.is_empty() { return }
    if @finger is :resting(some(tapped)) { on.slide(tapped) }
    if @finger is :resting(some(_)) | :sliding { game.accept_preview() }
    @finger = :away
  }

  <label class="slider">
    <span>{label}</span>
    <span class="reading">{reading}</span>
    <input
      type="range"
      aria-label={label}
      aria-valuetext={reading}
      min={range.0}
      max={range.1}
      step="0.5"
      value={setting}
      on.mount={watch(element)}
      on.input={follow(value)}
    />
  </label>
}

fn degrees(angle: F64) -> Text { "{angle.to_fixed(1)}°" }
fn percent(part: F64) -> Text { "{part.to_fixed(0)}%" }

fn aim_reading(aim: Aim) -> Text {
  if aim.abs() < 0.05 { return "straight" }
  "{degrees(aim.abs())} {if aim < 0.0 { "left" } else { "right" }}"
}

fn follow_through_reading(follow_through: FollowThrough) -> Text {
  part = follow_through.round().to_int_clamped(0, 100)
  "{follow_through_name(part)}, {part}%"
}

// These are what croquet players call the strokes.
table follow_through_name(part: Int) -> Str {
  0..25  => "stop shot"
  25..50 => "drive"
  50..75 => "half roll"
  else   => "full roll"
}

pub view Buttons() {
  <div class="buttons">
    if watching.replay is some(replay) {
      <button class="primary" autofocus on.click={stop_watching()}>"Stop watching"</button>
      <p class="now-showing">{replay.title}</p>
    } else {
      <PlayButtons/>
    }
  </div>
}

fn stop_watching() {
  watching.stop()
  Window.focus("strike")
}

fn practice() {
  game.practice_own_run()
  Window.focus("strike")
}

fn press_main_button() {
  if game.shown.run.card.is_over { game.start_again() } else { game.strike() }
}

view PlayButtons() {
  live is_over = game.shown.run.card.is_over

  // It's one button, and isn't disabled while the balls roll, so that it keeps the focus.
  <button
    id="strike"
    class="primary"
    aria-disabled={game.strike.running or not (@is_over or game.has_room)}
    on.click={press_main_button()}
  >
    if @is_over { "Play again" } else { "Strike" }
  </button>
  if not game.is_practice {
    <button class="to-practice" disabled={not game.can_practice} on.click={practice()}>
      "Practice"
    </button>
  }
  <button disabled={not game.can_take_back} on.click={game.take_back()}>
    <Icon name={icons.undo_2}/>
    if game.is_practice { "Undo" } else { "Retake ({game.shown.retakes_left})" }
  </button>
  <button disabled={@is_over or game.is_untouched} on.click={game.start_again()}>
    <Icon name={icons.rotate_ccw}/>
    "Start over"
  </button>
}
