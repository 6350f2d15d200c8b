// The longest run in this garden, as a diagram and stroke by stroke.
import icons { Icon }
import ./drawing/diagram { Diagram, Key }
import ./game
import ./panel/scorecard { Contacts }
import ./records
import ./rules/gardens { Garden }
import ./rules/par { gardeners_round }
import ./rules/run { Run }
import ./rules/shot { Shot }
import ./rules/words

pub view RecordBook(garden: Garden) {
  live longest = records.longest_in(garden)
  var singled_out: Size? = none

  // A new record may take away the row that was pointed at, and no event says so.
  task forget_row {
    restart on @longest.strokes.size

    @singled_out = none
  }

  <section class="book" aria-label="Longest run">
    <figure>
      <Diagram run={@longest} label="A diagram of the longest run" singled_out={@singled_out}/>
      <figcaption>
        <p>"Fig. {Int(garden) + 1}. {garden.title}: {words.summary(@longest)}"</p>
        <Key/>
      </figcaption>
    </figure>
    <div class="notes">
      <h2>"Your longest run"</h2>
      if @longest.strokes.is_empty() {
        <p class="muted">
          "Play a stroke, and your longest run in this garden will be drawn here."
        </p>
      } else {
        <StrokeList run={@longest} singled_out={edit @singled_out}/>
      }
      <div class="uses">
        <button
          disabled={@longest.strokes.is_empty()}
          on.click={watch("Your longest run", @longest.shots())}
        >
          <Icon name={icons.play}/>
          "Replay it on the lawn"
        </button>
        <button
          disabled={@longest.strokes.is_empty() or not game.can_practice}
          on.click={practice(@longest.shots())}
        >
          "Practice it"
        </button>
      </div>
      <button class="ghost" on.click={watch("The gardener's round", gardeners_round(garden))}>
        <Icon name={icons.eye}/>
        "Watch the gardener's round"
      </button>
    </div>
  </section>
}

fn watch(title: Str, shots: [Shot]) {
  game.watch(title, shots)
  Window.scroll_into_view("court")
}

fn practice(shots: [Shot]) {
  game.practice_shots(shots)
  Window.focus("strike")
  Window.scroll_into_view("court")
}

// Pointing at a stroke, or giving it the focus, picks it out in the diagram. A finger does that by
// the focus alone, since it also lands on a row to scroll.
view StrokeList(run: Run, edit singled_out: Size?) {
  <ol class="strokes">
    for i, stroke in run.strokes key i {
      <li
        tabindex="0"
        on.pointerenter={if not event.touch { @singled_out = i }}
        on.pointerleave={if not event.touch { @singled_out = none }}
        on.focus={@singled_out = i}
        on.blur={@singled_out = none}
      >
        <p>{words.account(stroke)}</p>
        <Contacts stroke={stroke} hoop_count={run.card.hoop_count}/>
      </li>
    }
  </ol>
}
