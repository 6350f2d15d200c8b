import ./lawn { Hoop, Lawn, Placed }
import ./vector { Vector }

fn prospect_with_hoops_at(xs: [F64]) -> Prospect? {
  hoops = xs.map(x => Hoop { place: Vector { x, y: 300.0 }, bearing: 90.0 })
  red = Placed { ball: :red, place: Vector { x: 100.0, y: 300.0 } }

  // Your ball rolls east from 78 to 303.
  roll = Shot { line: 90.0, aim: 0.0, strength: 100.0, follow_through: 100.0 }
  foresee(Run(Lawn { hoops, partners: [red] }), roll)?.prospect
}

test "a forecast names the last of several hoops, unless that finishes the round" {
  expect prospect_with_hoops_at([150.0, 250.0, 600.0]) == some(:hoop(2))
  expect prospect_with_hoops_at([150.0, 250.0]) == some(:finish)
  expect prospect_with_hoops_at([600.0, 150.0]) == some(:ending)
}
