import ./ball { Ball }
import ./gardens { Garden }
import ./par { gardeners_round }
import ./shot { Shot }

fn gardeners(garden: Garden, strokes: Int) -> Run {
  Run.as_far_as_allowed(garden.lawn(), gardeners_round(garden)[..strokes])
}

test "the task names the partner, the next hoop and every fresh ball" {
  expect verdict(gardeners(:rose_garden, 0), 5).detail
    == "Play from Red. Your ball must pass hoop 1, or hit Yellow or Blue."
  expect verdict(gardeners(:rose_garden, 1), 5).detail
    == "Play from Yellow. Your ball must pass hoop 1, or hit Blue."
  expect verdict(gardeners(:rectory, 2), 5).detail
    == "Play from Yellow. No ball is fresh, so your ball must pass hoop 2."
}

test "a headline says what earned the stroke" {
  expect verdict(gardeners(:rectory, 1), 5).headline == "Hoop 1 passed"
  expect verdict(gardeners(:rectory, 2), 5).headline == "Yellow was fresh"
  expect hoops_passed(2, 3) == "Hoops 2 and 3 passed"
    and hoops_passed(1, 3) == "Hoops 1 to 3 passed"
}

test "a full round is compared with par" {
  expect against_par(5, 5) == "Every hoop in 5 strokes, which is par."
  expect against_par(7, 5) == "Every hoop in 7 strokes, 2 over par."
  expect against_par(4, 5) == "Every hoop in 4 strokes, 1 under par."
}

test "a hoop that's out of order is either behind you or ahead" {
  expect explain(:out_of_order(1), 2) == "Hoop 1 had been passed already. Hoop 2 was next."
  expect explain(:out_of_order(3), 2) == "Hoop 3 doesn't count yet. Hoop 2 was next."
}

test "an account tells a new partner from the same one" {
  expect account(gardeners(:six_hoops, 1).strokes[0]) == "From Red. Scored, and borrowed Yellow."
  expect account(gardeners(:vicarage, 1).strokes[0]) == "From Red. Scored, and borrowed it again."
}

test "a stroke's contacts are listed in order, and those that counted are marked" {
  expect contact_list(gardeners(:six_hoops, 1).strokes[0], 6)
    == [Entry { text: "Through hoop 1", counts: true }, Entry { text: "Hit Yellow", counts: true }]
}

test "a borrowed ball that's hit after a fresh one is listed, but doesn't count" {
  var played = gardeners(:vicarage, 2)
  expect played.play(Shot { line: 85.0, aim: -25.0, strength: 80.0, follow_through: 75.0 })
  expect contact_list(played.strokes[2], 3)
    == [Entry { text: "Hit Yellow", counts: true }, Entry { text: "Hit Red", counts: false }]
}

test describe {
  :bounced(:boards)   => "Off the boards"
  :bounced(:hedge)    => "Off a hedge"
  :bounced(:bed)      => "Off a rose bed"
  :bounced(:fountain) => "Off the fountain"
  :clipped(2)         => "Clipped hoop 2"
}

// How many contacts an entry stands for, and what they are.
fn unpack(entry: Entry) -> (Text, Int) {
  (what, times) = entry.text.cut_text(" ×")
  (what, times?.to_int() else 1)
}

test "however your ball rattles, the list is short and accounts for every contact" {
  before = Run.as_far_as_allowed(Garden.vicarage.lawn(), [
    Shot { line: 54.0, aim: 12.5, strength: 94.0, follow_through: 91.5 },
    Shot { line: 335.0, aim: 29.0, strength: 84.0, follow_through: 50.0 },
  ])

  var rattles = 0
  for line in 0..360 by 3 {
    for aim in -45..=45 by 5 {
      shot = Shot { line: F64(line), aim: F64(aim), strength: 100.0, follow_through: 80.0 }
      run = before.after(shot) else continue
      contacts = run.strokes[2].roll.contacts()
      entries = contact_list(run.strokes[2], 3).map(entry => unpack(entry))
      expect entries.size <= 12 and entries.sum(entry => entry.1) == contacts.size
      for contact in contacts {
        expect entries.filter(entry => entry.0 == describe(contact)).sum(entry => entry.1)
          == contacts.count(other => other == contact)
      }

      if contacts.size > 12 { rattles += 1 }
    }
  }

  expect rattles > 10
}

// How far a ball went in the instant before `time`.
fn pace(stroke: Stroke, ball: Ball, time: F64) -> F64 {
  places = [time - 1e-6, time].flat_map(
    at => stroke.roll.balls_at(at).filter(placed => placed.ball == ball)
  )
  places[0].place.distance_to(places[1].place)
}

test "whichever ball ran into which, a touch that ends a run is told in the same words" {
  set_time_limit(120s)
  var ran_into = 0, was_run_into = 0
  for garden in Garden.all {
    for played in 0..gardeners_round(garden).size {
      before = gardeners(garden, played)
      for step in 0..360 {
        (aim, follow_through) = (F64(step % 5 * 8 - 16), F64(step % 3 * 50))
        shot = Shot { line: F64(step), aim, strength: 100.0, follow_through }
        run = before.after(shot) else continue
        stroke = run.strokes[played]
        if not run.card.is_over or stroke.roll.contacts().any(it => it is :passed(_, _)) {
          continue
        }

        touch = stroke.roll.marks.first_where(mark => mark.contact is :hit(_)) else continue
        :hit(ball) = touch.contact else continue

        reason = "Your ball touched {ball.title}, but you'd already borrowed it on the way to hoop "
          + "{before.card.hoops + 1}."
        expect verdict(run, 1).detail == reason and account(stroke).ends_with(reason)
        expect contact_list(stroke, run.card.hoop_count)
          .any(it => unpack(it).0 == "Hit {ball.title}")
        is_faster = pace(stroke, :white, touch.time) > pace(stroke, ball, touch.time)
        if is_faster { ran_into += 1 } else { was_run_into += 1 }
      }
    }
  }

  expect ran_into > 10 and was_run_into > 10
}
