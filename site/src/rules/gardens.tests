import ./run { Run }
import ./shot { Shot }
import ./solid { ball_radius }
import ./vector { heading }

test "every garden starts with Red on the lawn, and with room for each ball" {
  for garden in Garden.all {
    partners = garden.lawn().partners
    expect partners[0].ball == :red
    for i, placed in partners {
      expect garden.lawn().has_room(placed.place, partners[..i])
      expect partners[..i].all(other => other.ball != placed.ball)
    }
  }
}

test "a ball fits in every hoop, and in front of it and behind it" {
  for garden in Garden.all {
    for gate in garden.lawn().hoops {
      for step in -4..=4 {
        place = gate.place + heading(gate.bearing) * (F64(step) * ball_radius)
        expect garden.lawn().has_room(place, [])
      }
    }
  }
}

test "in the Maze, a partner that was left against the hedge rolls along it and past the corner" {
  var run = Run(Garden.maze.lawn())

  // This is the shot that comes of dragging Red's ring to (355, 404), where it touches the hedge.
  expect run.play(Shot {
    line: 63.987624087870174,
    aim: 12.724924969289624,
    strength: 51.851683964302694,
    follow_through: 100.0,
  })

  expect run.partner_place().distance_to(at(355, 404)) < 1e-9

  // Red takes three quarters of 400 cos 20°, which is 281.9. The corner is at 500.
  expect run.play(Shot { line: 90.0, aim: 20.0, strength: 80.0, follow_through: 50.0 })
  expect run.partners[0].place.distance_to(Vector { x: 636.9, y: 404.0 }) < 0.1
}
