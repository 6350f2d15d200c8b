const partner = Vector { x: 350.0, y: 280.0 }

fn from_partner(x: F64, y: F64) -> Vector { partner + Vector { x, y } }

test "if a shot would land both balls as wished, one like it is found" (shot: Shot, steered: Role) {
  wished = shot.landings(partner)

  // This close to the partner, the same landing can be had before passing it and after.
  if steered == :yours and wished.yours.distance_to(partner) <= 22.0 { return }

  found = closest_shot(partner, wished, steered).landings(partner)
  expect found.yours.distance_to(wished.yours) < 0.01
  expect found.partner.distance_to(wished.partner) < 0.01
}

test "a wide split at full strength is found" {
  wished = Shot { line: 0.0, aim: 37.987, strength: 100.0, follow_through: 0.0 }.landings(partner)
  found = closest_shot(partner, wished, :yours).landings(partner)
  expect found.partner.distance_to(wished.partner) < 0.01
}

test "the steered ball gets its wish, wherever the other is wanted" (
  bearing: u8,
  reach: u8,
  other: (i8, i8),
  steered: Role,
) {
  wanted = partner + vector.heading(F64(bearing) * 1.4) * (60.0 + F64(reach))
  elsewhere = from_partner(F64(other.0) * 4.0, F64(other.1) * 4.0)
  wished = if steered == :yours {
    Pair { yours: wanted, partner: elsewhere }
  } else {
    Pair { yours: elsewhere, partner: wanted }
  }

  expect closest_shot(partner, wished, steered).landings(partner).of(steered).distance_to(wanted)
    < 1.0
}

test "a wish that's out of reach gets the longest roll there is" {
  wished = Pair { yours: partner, partner: from_partner(2000.0, 0.0) }
  found = closest_shot(partner, wished, :partner).landings(partner)
  expect found.partner.distance_to(from_partner(475.0, 0.0)) < 0.5
}

test "a wish for no stroke at all gets the gentlest" {
  expect closest_shot(partner, Pair { yours: partner, partner }, :partner).strength
    == least_strength
}
