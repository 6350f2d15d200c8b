const hedge = Solid {
  from: Vector { x: 100.0, y: 0.0 },
  to: Vector { x: 100.0, y: 200.0 },
  radius: 9.0,
  bounce: 0.5,
  contact: :bounced(:hedge),
}

fn time_from(x: F64, y: F64, velocity: Vector) -> F64? {
  hedge.time_to_meet(Vector { x, y }, velocity)
}

test "a ball meets a hedge on either side, or at its end" {
  expect time_from(0.0, 50.0, Vector { x: 40.0 }) == 2.0
  expect time_from(240.0, 50.0, Vector { x: -40.0 }) == 3.0
  expect time_from(100.0, 300.0, Vector { y: -20.0 }) == 4.0
}

test "a ball that's leaving, at rest or going past never meets it" {
  expect time_from(80.0, 50.0, Vector { x: -40.0 }) is none
  expect time_from(80.0, 50.0, Vector {}) is none
  expect time_from(0.0, 221.0, Vector { x: 40.0 }) is none
}

test "a bounce gives back part of the speed toward the hedge, and all of the speed along it" {
  expect hedge.rebound(Vector { x: 80.0, y: 50.0 }, Vector { x: 40.0, y: 10.0 })
    == Vector { x: -20.0, y: 10.0 }
}

test "a ball that rolls along a hedge, just touching it, isn't stopped by the hedge's end" {
  for x in [80.0, 80.0000001] { expect time_from(x, 50.0, Vector { y: 200.0 }) is none }
}

test "a ball that comes square on, where a hedge's side joins its end, still meets it" {
  for y in [0.0, 200.0] { expect time_from(0.0, y, Vector { x: 40.0 }) == 2.0 }
}
