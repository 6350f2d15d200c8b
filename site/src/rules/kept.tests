import ./gardens { Garden }
import ./par { gardeners_round }
import ./sample_shots { feeble_tap }

fn comes_back(attempt: Attempt) -> Bool {
  read_attempt(attempt.run.lawn, Kept(attempt).text()) == attempt
}

test "whatever is lined up, played or retaken, the attempt reads back as it was" (
  garden: Garden,
  start: u8,
  steps: List<Shot?>,
) {
  set_time_limit(120s)
  round = gardeners_round(garden)
  var attempt = Attempt.as_far_as_allowed(garden.lawn(), round[..Int(start) % (round.size + 1)])
  for step in steps {
    if step is some(shot) {
      attempt.shot = shot
      _ = attempt.strike()
    } else {
      attempt.retake()
    }
  }

  expect comes_back(attempt)
}

// These are spelled out as the browser has them, so a change to the format can't go unnoticed.
const hoop_one_text = `{"line":64.5,"aim":8,"strength":89,"follow_through":70}`
const feeble_tap_text = `{"line":0,"aim":0,"strength":10,"follow_through":0}`
const to_the_boards_text = `{"line":185,"aim":-45,"strength":60,"follow_through":50}`

fn in_vicarage(shots: [Text], lined_up: Str = feeble_tap_text, retakes: Str = "2") -> Attempt? {
  fields = "\"shots\":[{shots.join(",")}],\"lined_up\":{lined_up},\"retakes_left\":{retakes}"
  read_attempt(Garden.vicarage.lawn(), "\{{fields}}")
}

test "a kept run gives its strokes, its retakes and the stroke that's lined up" {
  attempt = in_vicarage([hoop_one_text]) else panic("it should be read")
  expect attempt.run.shots() == gardeners_round(:vicarage)[..1] and attempt.run.card.hoops == 1
  expect attempt.shot == feeble_tap
  expect attempt.retakes_left == 2
}

test "a stroke with no room may be lined up, but can't have been played" {
  expect in_vicarage([to_the_boards_text]) is some(it) and not it.run.has_room_for(it.shot)
  expect in_vicarage([to_the_boards_text, feeble_tap_text]) is none
}

test "a run may be over, but no stroke can come after its end" {
  ended: List<Text> = [hoop_one_text, feeble_tap_text]
  full_round = gardeners_round(:vicarage).map(shot => json.encode(shot))
  for shots in [ended, full_round] {
    expect in_vicarage(shots) is some(it) and it.run.card.is_over
    expect in_vicarage(shots + [feeble_tap_text]) is none
  }
}

test "a damaged stroke, whether it's played or lined up, loses the whole run" {
  damaged =
    each(feeble_tap_text.replace("10", "9"), feeble_tap_text.replace(`"aim":0,`, ""), "null", "7")
  expect in_vicarage([hoop_one_text, damaged]) is none
  expect in_vicarage([hoop_one_text], lined_up: damaged) is none
}

test "a kept run has from none to three retakes" {
  for count in 0..=3 {
    expect in_vicarage([], retakes: "{count}")?.retakes_left == count
  }

  for count in ["-1", "4", "1.5", "null"] { expect in_vicarage([], retakes: count) is none }
}

test "text that's cut short, or lacks a part, is no run" {
  lawn = Garden.vicarage.lawn()
  text = Kept(Attempt.as_far_as_allowed(lawn, gardeners_round(:vicarage)[..1])).text()
  for size in 0..text.size { expect read_attempt(lawn, text.first_bytes(size)) is none }
  for part in ["shots", "lined_up", "retakes_left"] {
    expect read_attempt(lawn, text.replace(part, "other")) is none
  }
}
