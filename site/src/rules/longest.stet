// The longest run in each garden.
import json { Json }
import ./gardens { Garden }
import ./par { par }
import ./run { Run }
import ./shot { Shot }

// `strokes` leaves out the one that ended the run, since it earned nothing.
pub data Length { hoops: Size, strokes: Size, is_complete: Bool }

pub fn length(run: Run) -> Length {
  claim result.strokes == live_strokes(run)

  // The strokes that count are all at the start. Saying so saves the prover a long search.
  spec kept = live_strokes(run)
  prove run.strokes[..kept].count(stroke => stroke.ruling is not :ended(_)) == kept
  prove run.strokes[kept..].count(stroke => stroke.ruling is not :ended(_)) == 0

  Length {
    hoops: run.card.hoops,
    strokes: run.strokes.count(stroke => stroke.ruling is not :ended(_)),
    is_complete: run.card.is_complete(),
  }
}

// Hoops come first, and then strokes. But a full round can't go any farther, so of two of those the
// better is the one with fewer strokes.
pub fn Length.is_at_least(self, other: Length) -> Bool {
  if @hoops != other.hoops { return @hoops > other.hoops }
  if @is_complete { @strokes <= other.strokes } else { @strokes >= other.strokes }
}

// Only a run's last stroke can have earned nothing.
spec fn live_strokes(run: Run) -> Int {
  run.strokes.size - (if run.card.is_over and not run.card.is_complete() { 1 } else { 0 })
}

// The rule for which of two runs in one garden is the longer.
spec fn is_longer(a: Run, b: Run) -> Bool {
  if a.card.hoops != b.card.hoops { return a.card.hoops > b.card.hoops }
  if a.card.hoops == a.lawn.hoops.size { return a.strokes.size < b.strokes.size }
  live_strokes(a) > live_strokes(b)
}

pub fn earns_star(run: Run, garden: Garden) -> Bool {
  claim result == (run.card.hoops == run.lawn.hoops.size and run.strokes.size <= par(garden))

  run.card.is_complete() and run.strokes.size <= par(garden)
}

// Only the shots are saved, under each garden's name. What they earned is ruled on afresh whenever
// they're read, so the saved text can't claim a hoop that wasn't passed.
pub data Records { shots: Map<Text, List<Shot>> = Map() }
pub Records is Json

pub fn Records.longest(self, garden: Garden) -> Run {
  Run.as_far_as_allowed(garden.lawn(), @shots.get(garden.name) else [])
}

// A run is offered after each of its strokes. A tie goes to the newer one, so that the stroke that
// ends a run is kept with the rest of it.
pub fn Records.offer(edit self, garden: Garden, shots: [Shot]) {
  spec offered = Run.as_far_as_allowed(garden.lawn(), shots)
  spec record = (old self).longest(garden)

  // The rule: the new run takes the record's place unless that's the longer, and every other garden
  // keeps its record, or stays without one.
  claim if is_longer(record, offered) {
    identical(self, old self)
  } else {
    identical(@longest(garden), offered)
  }

  claim every name: Text {
    name == garden.name or identical(@shots.get(name), (old @shots).get(name))
  }

  // This would catch a slip in `is_longer`. No star is taken away, withheld, or given for nothing.
  claim earns_star(@longest(garden), garden)
    == (earns_star(record, garden) or earns_star(offered, garden))

  if length(Run.as_far_as_allowed(garden.lawn(), shots)).is_at_least(length(@longest(garden))) {
    @shots[garden.name] = shots
  }
}
