fn at(x: F64, y: F64) -> Vector { Vector { x, y } }

const partner = at(300.0, 300.0)

// Your ball starts at (300, 322) and would stop at (400, 278.7), and the partner at (300, 170.1).
const split = Shot { line: 0.0, aim: 30.0, strength: 40.0, follow_through: 50.0 }

fn dragged(from: Vector, to: Vector, is_finger: Bool = false) -> Pair {
  Grip(split, partner, from, is_finger).shot_at(to).landings(partner)
}

fn is_at(place: Vector, x: F64, y: F64) -> Bool { place.distance_to(at(x, y)) < 0.5 }

test "a ring moves by as much as the pointer does, and the other stays" {
  after = dragged(at(410.0, 280.0), at(430.0, 270.0))
  expect is_at(after.yours, 420.0, 268.7) and is_at(after.partner, 300.0, 170.1)
}

test "pressing a ring without moving changes nothing" {
  expect Grip(split, partner, at(305.0, 175.0), false).shot_at(at(305.0, 175.0)) == split
}

test "a press on the grass brings a ring to a mouse, and not to a finger" {
  expect is_at(dragged(at(290.0, 100.0), at(290.0, 100.0)).partner, 290.0, 100.0)
  expect is_at(dragged(at(290.0, 100.0), at(290.0, 90.0), is_finger: true).partner, 300.0, 160.1)
}

test "carrying your ball round its partner turns the whole stroke" {
  turned = Grip(split, partner, at(300.0, 322.0), false).shot_at(at(250.0, 300.0))
  expect turned == Shot { ..split, line: 90.0 }
}

test "pressing your ball without moving changes nothing, not even by rounding" {
  for line in [0.0, 0.1, 2.0, 63.0, 359.5, 360.0] {
    shot = Shot { ..split, line }
    for step in -8..=8 {
      press = shot.starts(partner).yours + at(F64(step) * 1.3, 2.7)
      expect Grip(shot, partner, press, false).shot_at(press) == shot
    }
  }
}
