// The longest run in each garden.
import json { Json }
import ./gardens { Garden }
import ./run { Run, replay }
import ./shot { Shot }

// `strokes` leaves out the one that ended the run, since it earned nothing.
pub data Length { hoops: Size, strokes: Size, is_complete: Bool }

pub fn length(run: Run) -> Length {
  Length {
    hoops: run.card.hoops,
    strokes: run.strokes.count(stroke => stroke.ruling is not :ended(_)),
    is_complete: run.card.is_complete(),
  }
}

// Hoops come first, and then strokes. But a full round can't go any farther, so of two of those the
// better is the one with fewer strokes.
pub fn Length.is_at_least(self, other: Length) -> Bool {
  if @hoops != other.hoops { return @hoops > other.hoops }
  if @is_complete { @strokes <= other.strokes } else { @strokes >= other.strokes }
}

// Only the shots are saved, under each garden's name. What they earned is ruled on afresh whenever
// they're read, so the saved text can't claim a hoop that wasn't passed.
pub data Records { shots: Map<Text, List<Shot>> = Map() }
pub Records is Json

pub fn Records.longest(self, garden: Garden) -> Run {
  replay(garden.lawn(), @shots.get(garden.name) else [])
}

// A run is offered after each of its strokes. A tie goes to the newer one, so that the stroke that
// ends a run is kept with the rest of it.
pub fn Records.offer(edit self, garden: Garden, shots: [Shot]) {
  // A record is never replaced by a run with fewer hoops, and a run with more is never turned away.
  claim @longest(garden).card.hoops
    == max((old self).longest(garden).card.hoops, replay(garden.lawn(), shots).card.hoops)
  claim every name, kept in old @shots { name == garden.name or identical(@shots.get(name), kept) }

  if length(replay(garden.lawn(), shots)).is_at_least(length(@longest(garden))) {
    @shots[garden.name] = shots
  }
}
