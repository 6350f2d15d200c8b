// The gardener's advice, which depends on the garden and the run alone.
import ./gardens { Garden }
import ./par { gardeners_round }
import ./run { Run }
import ./search { Search, Way, is_way_on }
import ./shot { Shot }
import ./vector { heading }

// He makes one full search of the position, a glance beyond each stroke on his short list, and a
// full search beyond the one that he picks. README.md gives these as his limit.
const full_effort = 60_000
const glance_effort = 1500

// The short list has this many strokes for each number of hoops that a stroke can score.
const short_list = 24

pub type Promise = finishes | leads_on | leads_nowhere
pub data Advice { shot: Shot, promise: Promise }

// Gives none if he can find no way on.
pub fn advise(garden: Garden, run: Run) -> Advice? {
  claim (result is not none) == has_a_stroke(garden, run)

  // His stroke can be played, doesn't end the run, and does what he says.
  claim if result is some(advice) {
    run.after(advice.shot) is some(next)
      and (advice.promise == :finishes) == (next.card.hoops == next.lawn.hoops.size)
      and (advice.promise == :finishes) == next.card.is_over
      and (advice.promise == :leads_on) == has_a_stroke(garden, next)
  }

  if run.card.is_over { return none }
  way = if next_of_own_round(garden, run) is some(own) { own } else { try best_found(run) }
  promise: Promise = if way.after.card.is_complete() {
    :finishes
  } else if has_a_stroke(garden, way.after) {
    :leads_on
  } else {
    :leads_nowhere
  }

  Advice { shot: way.shot, promise }
}

// He sees a stroke after his own just when, asked again, he gives one.
pub proof fn keeps_his_word(garden: Garden, run: Run) {
  claim if advise(garden, run) is some(advice) and run.after(advice.shot) is some(next) {
    if advise(garden, next) returns again { (advice.promise == :leads_on) == (again is not none) }
  }
}

fn has_a_stroke(garden: Garden, run: Run) -> Bool {
  not run.card.is_over
    and (next_of_own_round(garden, run) is not none or finds_a_way(run, full_effort))
}

fn finds_a_way(run: Run, effort: Int) -> Bool {
  var search = Search(run, effort)
  search.next() is not none
}

fn next_of_own_round(garden: Garden, run: Run) -> Way? {
  claim if result is some(way) { is_way_on(run, way) }

  (round, standing) = (gardeners_round(garden), run.shots())
  shot = try round.get(standing.size)
  if standing != round[..standing.size] { return none }
  after = try run.after(shot)
  if not after.card.is_over or after.card.is_complete() { Way { shot, after } } else { none }
}

fn best_found(run: Run) -> Way? {
  claim (result is not none) == finds_a_way(run, full_effort)
  claim if result is some(way) { is_way_on(run, way) }

  var search = Search(run, full_effort)
  var ways: List<Way> = [try search.next()]
  while not ways[ways.size - 1].after.card.is_complete() { ways.push(search.next() else break) }

  if ways[ways.size - 1].after.card.is_complete() { return ways[ways.size - 1] }

  ways.sort_by(way => (-way.after.card.hoops, distance_to_go(way.after)))
  for at, way in ways {
    is_listed = at < short_list or ways[at - short_list].after.card.hoops != way.after.card.hoops
    if is_listed and finds_a_way(way.after, glance_effort) { return way }
  }

  ways[0]
}

// A guess at how hard a leave is: how far the partner lies from a fresh ball, or from a good place
// in front of the next hoop.
fn distance_to_go(run: Run) -> F64 {
  (partner, hoop) = (run.partner_place(), run.lawn.hoops[run.card.hoops])
  var least = partner.distance_to(hoop.place - heading(hoop.bearing) * 60.0)
  for placed in run.partners {
    if run.card.is_fresh(placed.ball) { least = min(least, partner.distance_to(placed.place)) }
  }

  least
}
