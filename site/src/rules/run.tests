import ./lawn { Hoop }

fn at(x: F64, y: F64) -> Vector { Vector { x, y } }

const court = Lawn {
  hoops: [
    Hoop { place: at(200.0, 300.0), bearing: 90.0 },
    Hoop { place: at(600.0, 100.0), bearing: 0.0 },
  ],
  partners: [
    Placed { ball: :red, place: at(150.0, 300.0) },
    Placed { ball: :yellow, place: at(150.0, 330.0) },
  ],
}

// Red rolls 154 units east through the hoop, and your ball follows it for 126.
const straight_roll = Shot { line: 90.0, aim: 0.0, strength: 56.0, follow_through: 100.0 }

test "after a hoop, the next stroke is from where the partner has rolled to" {
  var run = Run(court)
  expect run.play(straight_roll)
  expect run.strokes[0].ruling == :hoop(:red)
  expect run.partner_place().distance_to(at(304.0, 300.0)) < 1e-6
  expect run.partners[1].place == at(150.0, 330.0)
}

test "a stop shot sends only the partner through, and nothing more can be played" {
  var run = Run(court)
  expect run.play(Shot { ..straight_roll, follow_through: 0.0 })
  expect run.strokes[0].ruling == :ended(:wrong_ball(:red))
  expect not run.play(straight_roll)
}

test "your ball can't be put down on another" {
  var run = Run(court)
  expect not run.play(Shot { ..straight_roll, line: 0.0 })
  expect run.strokes.is_empty()
}

test "a run that's made from shots stops at the first that isn't allowed" {
  shots = [Shot { ..straight_roll, line: 0.0 }, straight_roll]
  expect Run.as_far_as_allowed(court, shots).strokes.is_empty()
  expect Run.as_far_as_allowed(court, [straight_roll; 5]).strokes.size == 2
}

test "every stroke starts with your ball against the partner, and both roll" (shots: List<Shot>) {
  for stroke in Run.as_far_as_allowed(court, [straight_roll] + shots).strokes {
    (yours, partners) = (stroke.roll.path(:white), stroke.roll.path(stroke.loan.ball))
    expect yours[0].distance_to(partners[0]).is_near(22.0, 1e-6)
    expect yours.size > 1 and partners.size > 1
  }
}
