// Looks for strokes that keep a run alive. It goes by a fixed seed and counts its own work, with no
// clock, so a position always gives the same strokes in the same order.
import random
import ./fitting { shot_toward }
import ./lawn { hoop_reach }
import ./run { Run }
import ./shot { Bearing, Shot, least_strength, placements, widest_aim }
import ./vector { Vector, heading }

// A stroke that doesn't end the run, and the run once it has been played.
pub data Way { shot: Shot, after: Run }

pub spec fn is_way_on(run: Run, way: Way) -> Bool {
  identical(run.after(way.shot), some(way.after))
    and (not way.after.card.is_over or way.after.card.is_complete())
}

// Effort is counted in the frames of a roll, which are its start, its end and each collision. So
// balls that jam can't make a search take longer.
pub type Search {
  pub readonly run: Run,
  pub readonly effort_left: Int,
  lines_with_room: List<Bearing>,
  chance: random.Rng = random.new(1),
}

pub fn Search.new(run: Run, effort: Int) -> Search {
  claim identical(result.run, run)

  lines_with_room = placements.filter(line => run.has_room_at(line))
  Search { run: copy run, effort_left: effort, lines_with_room }
}

// Gives none once the effort is spent.
pub fn Search.next(edit self) -> Way? {
  claim identical(@run, old @run)
  claim if result is some(way) { is_way_on(@run, way) }

  while @effort_left > 0 and not @lines_with_room.is_empty() {
    shot = if @chance.below(2) == 0 { @aimed_shot() } else { @any_shot() }
    after = @run.after(shot) else {
      @effort_left -= 1
      continue
    }

    @effort_left -= after.strokes[after.strokes.size - 1].roll.frames.size
    if not after.card.is_over or after.card.is_complete() { return Way { shot, after } }
  }

  none
}

// These find the bounces and the cannons. The percentages are whole, as the panel shows them.
fn Search.any_shot(edit self) -> Shot {
  side = if @chance.below(2) == 0 { -1.0 } else { 1.0 }
  Shot {
    line: @lines_with_room[@chance.below(@lines_with_room.size)],
    aim: to_half_degree(side * @high_part() * widest_aim),
    strength: (least_strength + @high_part() * (100.0 - least_strength)).round(),
    follow_through: (@high_part() * 100.0).round(),
  }
}

// From 0 to 1. It leans toward 1, since the hard leaves need wide, strong strokes.
fn Search.high_part(edit self) -> F64 {
  part = @chance.float()
  if @chance.below(2) == 0 { part } else { 1.0 - part.powi(3) }
}

// These send the player's ball at the next hoop or a fresh ball, hard enough to get there.
fn Search.aimed_shot(edit self) -> Shot {
  fresh = @run.partners.filter(placed => @run.card.is_fresh(placed.ball))
  target = if fresh.is_empty() or @chance.below(2) == 0 {
    @run.lawn.hoops[@run.card.hoops].place
  } else {
    fresh[@chance.below(fresh.size)].place
  }

  beside = heading(@chance.float() * 360.0) * (@chance.float() * hoop_reach)
  shape = @any_shot()
  least = shot_toward(@run.partner_place(), target + beside, shape.aim, shape.follow_through)
  Shot {
    ..shape,
    line: to_half_degree(least.line),
    strength: (least.strength + @chance.float() * (100.0 - least.strength)).round(),
  }
}

// The sliders go in these steps. Adding zero turns -0 into the 0 that a slider would give.
fn to_half_degree(angle: F64) -> F64 { (angle * 2.0).round() / 2.0 + 0.0 }
