// The garden that the player is in, and all that has been played there. No other file can write
// these vars, so no change to the player's run goes unkept.
import ./kept_runs
import ./rules/attempt { Attempt }
import ./rules/gardens { Garden }
import ./rules/kept { Kept }
import ./rules/visit { Visit }

const garden_key = "garden"

pub var garden = last_garden()

// This has a stroke from the moment that it's struck. game.stet says how much of it is shown.
pub var current = Visit(kept_runs.open(last_garden()))

// The runs in the other gardens, which wait here even if the browser won't keep them.
var set_aside = Map<Garden, Attempt>()

fn last_garden() -> Garden {
  Garden.from_name(Storage.get(:local, garden_key) else "") else :vicarage
}

// Only a change to the player's own run is kept, since another tab may have kept a newer one.
pub fn change(make_change: fn(edit Visit)) {
  before = Kept(@current.own)
  make_change(edit @current)
  after = Kept(@current.own)
  if after != before { kept_runs.keep(@garden, after) }
}

// This changes no run, so it keeps none.
pub fn go_to(chosen: Garden) {
  @set_aside[@garden] = @current.own
  @garden = chosen
  @current = Visit(@set_aside.get(chosen) else kept_runs.open(chosen))
  _ = Storage.set(:local, garden_key, chosen.name)
}
