// How the run stands, and what the referee made of the last stroke.
import icons { Icon }
import ../rules/ball { Ball }
import ../rules/forecast { Forecast }
import ../rules/referee { Card }
import ../rules/run { Run, Stroke }
import ../rules/words

pub view Score(run: Run, par: Int) {
  <div class="scorecard">
    <dl class="score">
      <div><dt>"Hoops"</dt><dd>"{run.card.hoops} of {run.card.hoop_count}"</dd></div>
      <div><dt>"Strokes"</dt><dd>"{run.strokes.size}"</dd></div>
      <div><dt>"Par"</dt><dd>"{par}"</dd></div>
    </dl>
    <ul class="loans" aria-label="The balls">
      for placed in run.partners {
        <li class={placed.ball.name} class.spent={not run.card.is_fresh(placed.ball)}>
          <span class="dot" role="img" aria-label={placed.ball.title}>
            {placed.ball.title.first_bytes(1)}
          </span>
          <span class="standing">{standing(run.card, placed.ball)}</span>
        </li>
      }
    </ul>
  </div>
}

fn standing(card: Card, ball: Ball) -> Str {
  if card.is_fresh(ball) { "Fresh" } else if card.partner() == ball { "On loan" } else { "Used" }
}

pub view VerdictBox(run: Run, par: Int, is_practice: Bool, children: view()) {
  live verdict = words.verdict(run, par, is_practice: is_practice)

  <div class="verdict {@verdict.mood.name}" role="status">
    <h2>{@verdict.headline}</h2>
    <p class="detail">{@verdict.detail}</p>
    if run.strokes.last() is some(stroke) {
      <Contacts stroke={stroke} hoop_count={run.card.hoop_count}/>
    }
    children()
  </div>
}

pub view Outlook(forecast: Forecast, hoop_count: Size) {
  <section class="forecast" class.alive={forecast.prospect != :ending} aria-label="Forecast">
    <h3 aria-live="polite">{words.would(forecast.prospect)}</h3>
    <Contacts stroke={forecast.stroke} hoop_count={hoop_count} label="Contacts to come"/>
  </section>
}

pub view Contacts(stroke: Stroke, hoop_count: Size, label: Str = "Recorded contacts") {
  <ol class="contacts" aria-label={label}>
    for i, entry in words.contact_list(stroke, hoop_count) key i {
      <li class.counts={entry.counts}>
        if entry.counts { <Icon name={icons.check}/> }
        {entry.text}
      </li>
    }
    if stroke.roll.marks.is_empty() { <li>"No contacts"</li> }
  </ol>
}
