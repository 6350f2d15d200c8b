// What the referee says.
import ./advice { Promise }
import ./contact { Contact, Surface, scoring_passes }
import ./fault { Fault }
import ./forecast { Prospect }
import ./run { Run, Stroke }

pub type Mood = plain | good | bad
pub data Verdict { mood: Mood, headline: Text, detail: Text }

// One line of a stroke's contacts. `counts` is true of what earned the next stroke or its partner.
pub data Entry { text: Text, counts: Bool }

// A ball that jams has the same few contacts hundreds of times. One that comes more often than this
// gets a single line, with its count.
const most_repeats = 3

pub fn verdict(run: Run, par: Int, is_practice: Bool = false) -> Verdict {
  if run.is_boxed_in() {
    return Verdict {
      mood: :bad,
      headline: "{run.card.partner().title} is boxed in",
      detail: "There's no room for your ball anywhere round it, so the run can go no farther.",
    }
  }

  stroke = run.strokes.last()
    else return Verdict { mood: :plain, headline: "Red is on loan", detail: next_task(run) }

  match stroke.ruling {
    :hoop(_) => Verdict {
      mood: :good,
      headline: hoops_passed(stroke.loan.hoops + 1, run.card.hoops),
      detail: next_task(run),
    }
    :fresh_ball(partner) => Verdict {
      mood: :good,
      headline: "{partner.title} was fresh",
      detail: next_task(run),
    }
    :complete => Verdict {
      mood: :good,
      headline: if is_practice { "A full round, in practice" } else { "A full round!" },
      detail: against_par(run.strokes.size, par),
    }
    :ended(fault) => Verdict {
      mood: :bad,
      headline: "The run is over",
      detail: explain(fault, run.card.next_hoop()),
    }
  }
}

fn hoops_passed(first: Int, last: Int) -> Text {
  match last - first {
    0 => "Hoop {last} passed"
    1 => "Hoops {first} and {last} passed"
    else => "Hoops {first} to {last} passed"
  }
}

fn next_task(run: Run) -> Text {
  fresh = run.partners.filter(it => run.card.is_fresh(it.ball)).map(it => Text(it.ball.title))
  (partner, hoop) = (run.card.partner().title, run.card.next_hoop())
  if fresh.is_empty() {
    "Play from {partner}. No ball is fresh, so your ball must pass hoop {hoop}."
  } else {
    "Play from {partner}. Your ball must pass hoop {hoop}, or hit {fresh.join(" or ")}."
  }
}

fn against_par(strokes: Int, par: Int) -> Text {
  margin = if strokes == par {
    "which is par"
  } else if strokes < par {
    "{par - strokes} under par"
  } else {
    "{strokes - par} over par"
  }

  "Every hoop in {strokes.with_noun("stroke", "strokes")}, {margin}."
}

fn explain(fault: Fault, next: Int) -> Text {
  match fault {
    :wrong_side => "Your ball went through hoop {next} from the wrong side. Follow the arrows."
    :out_of_order(hoop) if hoop < next =>
      "Hoop {hoop} had been passed already. Hoop {next} was next."
    :out_of_order(hoop) => "Hoop {hoop} doesn't count yet. Hoop {next} was next."
    :already_borrowed(ball) =>
      "Your ball touched {ball.title}, but you'd already borrowed it on the way to hoop {next}."
    :wrong_ball(ball) => "{ball.title} went through hoop {next}, but only your own ball scores."
    :clipped_hoop => "Your ball clipped a leg of hoop {next}, and didn't get through."
    :missed => "Your ball didn't pass hoop {next}, and hit no fresh ball."
  }
}

pub table would(prospect: Prospect) -> Text {
  :finish       => "Would finish the round"
  :hoop(number) => "Would pass hoop {number}"
  :borrow(ball) => "Would borrow {ball.title}"
  :ending       => "Would end the run"
}

pub table gardener_says(promise: Promise?) -> Text {
  some(:finishes)      => "This finishes the round."
  some(:leads_on)      => "This keeps the run alive, and I see a stroke after it."
  some(:leads_nowhere) => "This keeps the run alive, but I see nothing after it."
  none                 => "I can find no way on from here."
}

pub fn summary(run: Run) -> Text {
  strokes = run.strokes.size.with_noun("stroke", "strokes")
  if run.strokes.is_empty() { return "no run yet." }
  if run.card.is_complete() { return "a full round in {strokes}." }
  "{run.card.hoops} of {run.card.hoop_count} hoops in {strokes}."
}

// What a stroke earned, told afterward.
pub fn account(stroke: Stroke) -> Text {
  outcome: Text = match stroke.ruling {
    :hoop(partner) if partner == stroke.loan.ball => "Scored, and borrowed it again."
    :hoop(partner) => "Scored, and borrowed {partner.title}."
    :fresh_ball(partner) => "Borrowed {partner.title}, which was fresh."
    :complete => "Finished the round."
    :ended(fault) => explain(fault, stroke.loan.hoops + 1)
  }

  "From {stroke.loan.ball.title}. {outcome}"
}

pub fn contact_list(stroke: Stroke, hoop_count: Size) -> List<Entry> {
  contacts = stroke.roll.contacts()
  var counting = scoring_passes(contacts, stroke.loan.hoops, hoop_count)
  if stroke.ruling is :hoop(partner) | :fresh_ball(partner) {
    if contacts.find_last_where(contact => contact == :hit(partner)) is some(at) {
      counting.push(at)
    }
  }

  var repeats = Map<Contact, List<Size>>()
  for at, contact in contacts {
    if not counting.has(at) { repeats.get_or_insert(contact, []).push(at) }
  }

  var entries = List<Entry>()
  for at, contact in contacts {
    if counting.has(at) or repeats[contact].size <= most_repeats {
      entries.push(Entry { text: describe(contact), counts: counting.has(at) })
    } else if repeats[contact][0] == at {
      entries.push(Entry { text: "{describe(contact)} ×{repeats[contact].size}", counts: false })
    }
  }

  entries
}

table describe(contact: Contact) -> Text {
  :hit(ball)                => "Hit {ball.title}"
  :passed(hoop, :front)     => "Through hoop {hoop}"
  :passed(hoop, :back)      => "Backward through hoop {hoop}"
  :clipped(hoop)            => "Clipped hoop {hoop}"
  :bounced(surface)         => "Off {name(surface)}"
  :sent_through(ball, hoop) => "{ball.title} through hoop {hoop}"
}

table name(surface: Surface) -> Str {
  :boards   => "the boards"
  :hedge    => "a hedge"
  :bed      => "a rose bed"
  :fountain => "the fountain"
}
