import ./gardens { Garden }

// A dragged shot has long fractions, and a run that's ruled on afresh can turn on the last digit.
test "undamaged shots read back exactly, whole or a garden at a time" (
  runs: List<(Garden, List<Shot>)>,
) {
  records = Records { shots: Map.of(runs, run => (Text(run.0.name), run.1)) }
  expect read_records(json.encode(records)) == records
  expect salvage(json.encode(records)) == records
}

test "a setting at either end of its range isn't damaged" {
  least = Shot { line: 0.0, aim: -45.0, strength: 10.0, follow_through: 0.0 }
  most = Shot { line: 360.0, aim: 45.0, strength: 100.0, follow_through: 100.0 }
  expect undamaged_shots(json.encode([least, most])) == [least, most]
}

test "text that has no gardens to tell apart can't be read" {
  expect read_records(each("", "[not json", "7", "[]", `{"shots":7}`, `{"shots":{"maze":[`)) is none
}
