import ./par { gardeners_round }
import ./sample_shots { feeble_tap }

fn unfinished(hoops: Size, strokes: Size) -> Length {
  Length { hoops, strokes, is_complete: false }
}

fn full_round(strokes: Size) -> Length { Length { hoops: 4, strokes, is_complete: true } }

fn beats(a: Length, b: Length) -> Bool { a.is_at_least(b) and not b.is_at_least(a) }

test "hoops come first, then more strokes, but a full round is better with fewer" {
  expect beats(unfinished(2, 2), unfinished(1, 5))
  expect beats(unfinished(2, 3), unfinished(2, 2))
  expect beats(full_round(11), unfinished(3, 3))
  expect beats(full_round(4), full_round(5))
}

test "the stroke that ends a run is kept with it, and a shorter run changes nothing" {
  two_strokes = gardeners_round(:rectory)[..2]
  var records = Records {}
  records.offer(:rectory, two_strokes)
  records.offer(:rectory, two_strokes + [feeble_tap])
  records.offer(:rectory, two_strokes[..1] + [feeble_tap])
  expect records.longest(:rectory).shots() == two_strokes + [feeble_tap]
  expect records.longest(:vicarage).strokes.is_empty()
}

// The first two strokes are the gardener's, and it takes two more to finish.
const one_over_par: List<Shot> = gardeners_round(:vicarage)[..2] + [
  Shot { line: 270.0, aim: 45.0, strength: 10.0, follow_through: 100.0 },
  Shot { line: 155.0, aim: 5.0, strength: 100.0, follow_through: 100.0 },
]

test "a round over par is the record only until there's one in par, and never takes its star" {
  var records = Records {}
  records.offer(:vicarage, one_over_par)
  expect records.longest(:vicarage).card.is_complete()
  expect not earns_star(records.longest(:vicarage), :vicarage)

  for shots in [gardeners_round(:vicarage), one_over_par] {
    records.offer(:vicarage, shots)
    expect records.longest(:vicarage).shots() == gardeners_round(:vicarage)
    expect earns_star(records.longest(:vicarage), :vicarage)
  }

  expect records.shots.keys() == ["vicarage"]
}

// A dragged shot has long fractions, and a run that's ruled on afresh can turn on the last digit.
test "saved shots read back exactly" (shots: List<Shot>) {
  var records = Records {}
  records.shots["maze"] = shots
  expect json.decode<Records>(json.encode(records)) == records
}
