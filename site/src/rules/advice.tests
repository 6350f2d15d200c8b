import ./sample_shots { stroke }

fn ask(garden: Garden, shots: [Shot]) -> Advice? {
  run = Run.as_far_as_allowed(garden.lawn(), shots)
  expect run.strokes.size == shots.size
  advise(garden, run)
}

test "the gardener gives his round's next stroke while it's followed, and none once it's over" {
  garden = each(Garden.all)
  round = gardeners_round(garden)
  for at, shot in round {
    promise: Promise = if at == round.size - 1 { :finishes } else { :leads_on }
    expect ask(garden, round[..at]) == Advice { shot, promise }
  }

  expect ask(garden, round) is none
}

test "a stroke off his round, the gardener finds his own way to finish" {
  set_time_limit(120s)
  garden = each(Garden.vicarage, Garden.rose_garden)
  first = gardeners_round(garden)[0]
  var run = Run.as_far_as_allowed(garden.lawn(), [Shot { ..first, line: first.line + 0.5 }])
  while advise(garden, run) is some(advice) {
    expect run.play(advice.shot)
    expect (advice.promise == :finishes) == run.card.is_complete()
  }

  expect run.card.is_complete()
}

test "the gardener prefers a hoop to a ball that's easier to hit" {
  set_time_limit(120s)
  shots = [stroke(61.5, 9.0, 81.0, 100.0), stroke(16.5, 43.0, 69.0, 45.0)]
  advice = ask(:rectory, shots) else panic("he gave no stroke")
  expect advice.promise == :leads_on
  expect Run.as_far_as_allowed(Garden.rectory.lawn(), shots + [advice.shot]).card.hoops >= 2
}

test "the gardener says so when he sees nothing after a stroke, and then finds no way on" {
  set_time_limit(120s)
  shots = [
    stroke(155.5, -17.5, 79.0, 42.0), stroke(154.5, -45.0, 100.0, 97.0),
    stroke(132.5, -42.0, 86.0, 1.0),
  ]
  advice = ask(:rectory, shots) else panic("he gave no stroke")
  expect advice.promise == :leads_nowhere
  expect not Run.as_far_as_allowed(Garden.rectory.lawn(), shots + [advice.shot]).card.is_over
  expect ask(:rectory, shots + [advice.shot]) is none
}
