import ./gardens { Garden }
import ./lawn { Hoop, Placed }
import ./par { gardeners_round }
import ./vector { Vector, heading }
import ./words

fn after_strokes(count: Int) -> Attempt {
  var attempt = Attempt(Garden.vicarage.lawn())
  for shot in gardeners_round(:vicarage)[..count] {
    attempt.shot = shot
    expect attempt.strike()
  }

  attempt
}

test "a retake puts everything back, with the same shot lined up" {
  var attempt = after_strokes(2)
  attempt.retake()
  expect attempt.run == after_strokes(1).run
  expect attempt.shot == gardeners_round(:vicarage)[1] and attempt.retakes_left == 2
}

test "there are three retakes, and no more" {
  var attempt = after_strokes(0)
  for _ in 0..4 {
    expect attempt.strike()
    attempt.retake()
  }

  expect attempt.retakes_left == 0 and attempt.run.strokes.size == 1
}

test "there's nothing to retake before the first stroke, or after a full round" {
  expect not after_strokes(0).can_retake() and not after_strokes(3).can_retake()
}

test "the opening shot finds room for your ball when the partner is in a corner" {
  hoop = Hoop { place: Vector { x: 300.0, y: 300.0 }, bearing: 0.0 }
  red = Placed { ball: :red, place: Vector { x: 11.0, y: 11.0 } }
  var attempt = Attempt(Lawn { hoops: [hoop], partners: [red] })
  expect attempt.strike()
}

test "whatever is played or retaken, the next shot that's offered can be played" (
  garden: Garden,
  start: u8,
  steps: List<Shot?>,
) {
  var attempt = Attempt(garden.lawn())
  round = gardeners_round(garden)
  for step in round[..Int(start) % round.size].map(shot => some(shot)) + steps {
    if step is some(shot) {
      attempt.shot = shot
      if not attempt.strike() { continue }
    } else if attempt.can_retake() {
      attempt.retake()
    } else {
      continue
    }

    expect attempt.run.card.is_over or attempt.run.has_room_for(attempt.shot)
  }
}

// Red is `gap` from both boards of a corner, and Yellow is `apart` from Red.
fn cornered(gap: F64, apart: Vector) -> Attempt {
  red = Placed { ball: :red, place: Vector { x: 11.0 + gap, y: 11.0 + gap } }
  yellow = Placed { ball: :yellow, place: red.place + apart }
  Attempt(Lawn { ..Garden.fountain.lawn(), partners: [red, yellow] })
}

test "the player is told to play on just when there's room, and is offered a shot that has it" {
  set_time_limit(120s)
  var boxed_in = 0, free = 0
  for gap in [0.1, 1.0, 4.0] {
    for bearing in 105..=135 by 5 {
      for distance in 22..=40 {
        Attempt { run, shot, .. } = cornered(gap, heading(F64(bearing)) * F64(distance))
        has_room = any step in 0..720 { run.has_room_for(Shot { ..shot, line: F64(step) / 2.0 }) }
        expect words.verdict(run, 1).detail.starts_with("Play from") == has_room
        expect run.has_room_for(shot) == has_room
        if has_room { free += 1 } else { boxed_in += 1 }
      }
    }
  }

  expect boxed_in > 10 and free > 10
}
