import ./vector { heading }

fn at(x: F64, y: F64) -> Vector { Vector { x, y } }

const court = Lawn {
  hoops: [
    Hoop { place: at(300.0, 300.0), bearing: 90.0 },
    Hoop { place: at(200.0, 300.0), bearing: 270.0 },
  ],
  obstacles: [:bed(at(550.0, 420.0), 50.0), :hedge(at(100.0, 420.0), at(300.0, 480.0))],
  partners: [Placed { ball: :red, place: at(50.0, 50.0) }],
}

fn white(place: Vector, velocity: Vector) -> Body { Body { ball: :white, place, velocity } }

fn stops_at(roll: Roll, ball: Ball, x: F64, y: F64) -> Bool {
  roll.path(ball).last().map(end => end.distance_to(at(x, y)) < 1e-6) else false
}

test "a ball on open grass goes straight, and touches nothing" {
  roll = Roll(court, [white(at(100.0, 100.0), at(200.0, 40.0))])
  expect roll.path(:white) == [at(100.0, 100.0), at(300.0, 140.0)]
  expect roll.path(:white, time: 0.25) == [at(100.0, 100.0), at(150.0, 110.0)]
  expect roll.contacts().is_empty()
}

test "a full hit hands on most of the roll that was left" {
  red = Body { ball: :red, place: at(222.0, 100.0) }
  roll = Roll(court, [white(at(100.0, 100.0), at(200.0, 0.0)), red])
  expect roll.contacts() == [:hit(:red)]
  expect stops_at(roll, :white, 215.0, 100.0) and stops_at(roll, :red, 307.0, 100.0)
}

test "the boards give back seven tenths" {
  roll = Roll(court, [white(at(111.0, 100.0), at(-200.0, 0.0))])
  expect roll.contacts() == [:bounced(:boards)] and stops_at(roll, :white, 81.0, 100.0)
}

test "hoops are recorded in the order that they're passed, each with its side" {
  roll = Roll(court, [white(at(100.0, 300.0), at(300.0, 0.0))])
  expect roll.contacts() == [:passed(2, :back), :passed(1, :front)]
}

test "a ball that meets a leg squarely comes back, however fast it's going" {
  roll = Roll(court, [white(at(250.0, 321.0), at(100.0, 0.0))])
  expect roll.contacts() == [:clipped(1)] and stops_at(roll, :white, 260.4, 321.0)

  fast = Roll(court, [white(at(250.0, 321.0), at(5000.0, 0.0))])
  expect fast.contacts().all(contact => contact == :clipped(1) or contact == :clipped(2))
}

test "another ball's hits and hoops aren't recorded as yours" {
  roll = Roll(court, [
    white(at(50.0, 50.0), Vector {}),
    Body { ball: :red, place: at(250.0, 300.0), velocity: at(200.0, 0.0) },
    Body { ball: :blue, place: at(400.0, 300.0) },
  ])
  expect roll.contacts() == [:sent_through(:red, 1)]
}

// The balls start close together, among the hoops, so that they collide often.
test "no ball ever leaves the lawn or overlaps anything" (pushes: [(u8, u8); 4]) {
  bodies = List.filled_by(4, i => Body {
    ball: Ball.all[i],
    place: at(250.0, 267.0 + 22.0 * F64(i)),
    velocity: heading(F64(pushes[i].0) * 1.41) * (F64(pushes[i].1) * 3.0),
  })

  roll = Roll(court, bodies)
  expect roll.frames.size < 200
  for step in 0..=50 {
    balls = roll.balls_at(F64(step) / 50.0)
    for i, placed in balls { expect court.has_room(placed.place, balls[..i]) }
  }
}
