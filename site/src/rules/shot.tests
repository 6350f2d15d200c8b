fn is_near(vector: Vector, x: F64, y: F64) -> Bool { vector.distance_to(Vector { x, y }) < 0.01 }

test "a straight stop shot leaves your ball behind, and a roll takes it most of the way" {
  stop = Shot { line: 90.0, aim: 0.0, strength: 56.0, follow_through: 0.0 }
  expect is_near(stop.split().yours, 14.0, 0.0) and is_near(stop.split().partner, 266.0, 0.0)

  roll = Shot { ..stop, follow_through: 100.0 }
  expect is_near(roll.split().yours, 126.0, 0.0) and is_near(roll.split().partner, 154.0, 0.0)
}

test "aiming right sends your ball right, while the partner keeps to the line" {
  shot = Shot { line: 0.0, aim: 30.0, strength: 100.0, follow_through: 50.0 }
  landings = shot.landings(Vector { x: 100.0, y: 500.0 })

  // The swing is 250 across and 433.01 along, and the partner takes three quarters of the latter.
  expect is_near(landings.partner, 100.0, 175.24)
  expect is_near(landings.yours, 350.0, 413.75)
}

test "every shot starts with the balls touching, moves both, and leaves them apart" (shot: Shot) {
  partner = Vector { x: 350.0, y: 280.0 }
  expect shot.starts(partner).yours.distance_to(partner).is_near(22.0, 1e-9)
  expect shot.split().yours.length() > 2.0 and shot.split().partner.length() > 15.0
  expect shot.landings(partner).yours.distance_to(shot.landings(partner).partner) > 27.0 - 1e-9
}

test "the gentlest straight roll parts the balls least, by five units" {
  landings = Shot { line: 0.0, aim: 0.0, strength: 10.0, follow_through: 100.0 }.landings(Vector {})
  expect is_near(landings.yours, 0.0, -0.5) and is_near(landings.partner, 0.0, -27.5)
}
