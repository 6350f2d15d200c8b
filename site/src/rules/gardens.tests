import ./solid { ball_radius }
import ./vector { heading }

test "every garden starts with Red on the lawn, and with room for each ball" {
  for garden in Garden.all {
    partners = garden.lawn().partners
    expect partners[0].ball == :red
    for i, placed in partners {
      expect garden.lawn().has_room(placed.place, partners[..i])
      expect partners[..i].all(other => other.ball != placed.ball)
    }
  }
}

test "a ball fits in every hoop, and in front of it and behind it" {
  for garden in Garden.all {
    for gate in garden.lawn().hoops {
      for step in -4..=4 {
        place = gate.place + heading(gate.bearing) * (F64(step) * ball_radius)
        expect garden.lawn().has_room(place, [])
      }
    }
  }
}
