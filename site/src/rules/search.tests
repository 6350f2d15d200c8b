import ./gardens { Garden }
import ./par { gardeners_round }

fn ways_on(run: Run, effort: Int) -> List<Way> {
  var search = Search(run, effort), ways = List<Way>()
  while search.next() is some(way) { ways.push(way) }
  ways
}

test "a short search finds a hoop at each start, on settings that the sliders can make" {
  run = Run(each(Garden.all).lawn())
  ways = ways_on(run, 2000)
  expect ways.any(way => way.after.card.hoops > 0)
  for way in ways {
    Shot { line, aim, strength, follow_through } = way.shot
    expect [line * 2.0, aim * 2.0, strength, follow_through].all(it => it == it.round())
    expect Run.as_far_as_allowed(run.lawn, [way.shot]).strokes[0].ruling is not :ended(_)
  }
}

test "a longer search begins with what a shorter one finds" {
  run = Run.as_far_as_allowed(Garden.maze.lawn(), gardeners_round(:maze)[..2])
  (short, long) = (ways_on(run, 1000), ways_on(run, 3000))
  expect 0 < short.size < long.size and long[..short.size] == short
}

test "a search gives up at once on a partner that's boxed in" {
  run = Run.as_far_as_allowed(Garden.rose_garden.lawn(), [
    Shot { line: 242.0, aim: 24.0, strength: 98.0, follow_through: 87.0 },
    Shot { line: 290.5, aim: 37.5, strength: 72.0, follow_through: 32.0 },
    Shot { line: 124.5, aim: 31.5, strength: 100.0, follow_through: 34.0 },
  ])
  expect run.is_boxed_in() and ways_on(run, Int.max_value()).is_empty()
}
