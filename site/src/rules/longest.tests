import ./par { gardeners_round }

const miss = Shot { line: 0.0, aim: 0.0, strength: 10.0, follow_through: 0.0 }

fn unfinished(hoops: Size, strokes: Size) -> Length {
  Length { hoops, strokes, is_complete: false }
}

fn full_round(strokes: Size) -> Length { Length { hoops: 4, strokes, is_complete: true } }

fn beats(a: Length, b: Length) -> Bool { a.is_at_least(b) and not b.is_at_least(a) }

test "hoops come first, then more strokes, but a full round is better with fewer" {
  expect beats(unfinished(2, 2), unfinished(1, 5))
  expect beats(unfinished(2, 3), unfinished(2, 2))
  expect beats(full_round(11), unfinished(3, 3))
  expect beats(full_round(4), full_round(5))
}

test "the stroke that ends a run is kept with it, and a shorter run changes nothing" {
  two_strokes = gardeners_round(:rectory)[..2]
  var records = Records {}
  records.offer(:rectory, two_strokes)
  records.offer(:rectory, two_strokes + [miss])
  records.offer(:rectory, two_strokes[..1] + [miss])
  expect records.longest(:rectory).shots() == two_strokes + [miss]
  expect records.longest(:vicarage).strokes.is_empty()
}
