import ./run { Run }

test "the gardener's round finishes each garden with its last stroke" {
  for garden in Garden.all {
    round = Run.as_far_as_allowed(garden.lawn(), gardeners_round(garden))
    expect round.card.is_complete() and round.strokes.size == par(garden)
  }
}

test "the gardener's rounds don't hang on the last digit of an angle" {
  for garden in Garden.all {
    for error in [-0.01, 0.01] {
      shots = gardeners_round(garden).map(shot => Shot { ..shot, line: shot.line + error })
      expect Run.as_far_as_allowed(garden.lawn(), shots).card.is_complete()
    }
  }
}
