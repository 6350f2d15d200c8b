fn at(x: F64, y: F64) -> Vector { Vector { x, y } }

const north_hoop = Hoop { place: at(300.0, 300.0), bearing: 0.0 }

test "a crossing between the legs says where and from which side" {
  expect north_hoop.crossing(at(305.0, 325.0), at(305.0, 225.0)) == (0.25, Side.front)
  expect north_hoop.crossing(at(305.0, 225.0), at(305.0, 325.0)) == (0.75, Side.back)
}

test "stopping short of a hoop, or going past the outside of a leg, is no crossing" {
  expect north_hoop.crossing(at(300.0, 400.0), at(300.0, 301.0)) is none
  expect north_hoop.crossing(at(338.0, 400.0), at(338.0, 200.0)) is none
}

test "there's no room for a ball off the lawn, or on a leg, an obstacle or another ball" {
  red = Placed { ball: :red, place: at(100.0, 100.0) }
  lawn = Lawn { hoops: [north_hoop], obstacles: [:bed(at(500.0, 200.0), 40.0)], partners: [red] }
  for place in [at(122.0, 100.0), at(300.0, 300.0), at(11.0, 11.0), at(552.0, 200.0)] {
    expect lawn.has_room(place, [red])
  }

  for place in [
    at(121.0, 100.0), at(311.0, 300.0), at(10.0, 50.0), at(-11.0, 50.0), at(550.0, 200.0),
  ] {
    expect not lawn.has_room(place, [red])
  }
}
