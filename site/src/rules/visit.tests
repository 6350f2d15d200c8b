import ./gardens { Garden }
import ./par { gardeners_round }
import ./sample_shots { feeble_tap, to_the_boards }

const round: List<Shot> = gardeners_round(:vicarage)

fn after(shots: [Shot]) -> Visit {
  Visit(Attempt.as_far_as_allowed(Garden.vicarage.lawn(), shots))
}

fn Visit.play(edit self, shot: Shot) {
  @line_up(shot)
  expect @strike()
}

test "practice opens with the same stroke lined up, and leaves the run as it was" {
  var visit = after(round[..1])
  visit.line_up(feeble_tap)
  before = copy visit
  visit.practice_own_run()
  expect visit.active().run.shots() == round[..1] and visit.active().shot == feeble_tap
  visit.play(round[1])
  expect visit.active().run.card.hoops == 2
  visit.start_again()
  expect visit.practice is not none and visit.is_untouched()
  visit.leave_practice()
  expect visit == before
}

test "a run that's over opens before its last stroke, whether it's your own or saved" {
  shots = each(round, [round[0], feeble_tap])
  var own = after(shots), saved = after([])
  own.practice_own_run()
  saved.practice_shots(shots)
  for visit in [own, saved] {
    expect visit.active().run.shots() + [visit.active().shot] == shots
  }
}

test "a saved run that's still alive opens as it stood after its last stroke" {
  var visit = after([])
  visit.practice_shots(round[..2])
  expect visit.active() == after(round[..2]).own and visit.own.run.strokes.is_empty()
}

test "Undo needs no retakes, and goes from a full round back to the start" {
  var visit = after([])
  for _ in 0..3 {
    visit.play(feeble_tap)
    visit.take_back()
  }

  visit.practice_own_run()
  expect visit.own.retakes_left == 0 and visit.is_untouched()
  for shot in round { visit.play(shot) }
  for shot in reverse round {
    expect visit.can_take_back()
    visit.take_back()
    expect visit.active().shot == shot
  }

  expect not visit.can_take_back() and visit.active().run.strokes.is_empty()
}

test "a stroke can be used just where practice stands on your strokes, or all but the last" {
  (own, practiced) = (each(0..=3), each(0..=3))
  var visit = after(round[..own])
  visit.practice_shots([])
  for shot in round[..practiced] { visit.play(shot) }
  visit.line_up(feeble_tap)
  before = copy visit

  is_allowed = [(0, 0), (1, 0), (1, 1), (2, 1), (2, 2)].has((own, practiced))
  expect visit.can_use_stroke() == is_allowed
  visit.use_stroke()
  if is_allowed {
    expect visit.practice is none and visit.own.run == before.active().run
    expect visit.own.shot == feeble_tap and visit.own.retakes_left == 2
  } else {
    expect visit == before
  }
}

test "a stroke can't be used from a position that only looks like yours" {
  var visit = after(round[..each(1, 2)])
  visit.practice_shots([Shot { ..round[0], line: 65.0 }])
  expect visit.active().run.card.hoops == 1 and not visit.can_use_stroke()
}

test "a stroke can't be used without room, or once the practice has ended as your run did" {
  var visit = after([to_the_boards])
  visit.practice_own_run()
  expect visit.can_use_stroke()
  visit.line_up(feeble_tap)
  expect not visit.can_use_stroke()

  visit = after([feeble_tap])
  visit.practice_own_run()
  expect visit.can_use_stroke() and visit.strike() and not visit.can_use_stroke()
}
