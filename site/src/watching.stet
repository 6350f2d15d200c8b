// Replays a run on the lawn. It has an attempt of its own, so the player's run and records are left
// as they were.
import ./flying
import ./rules/attempt { Attempt }
import ./rules/lawn { Lawn }
import ./rules/shot { Shot }

pub data Replay { title: Text, attempt: Attempt }

pub var replay: Replay? = none

pub action watch(title: Text, lawn: Lawn, shots: List<Shot>) {
  restart if running

  flying.clear()
  var played = Attempt(lawn)
  for next in shots {
    played.shot = next
    @replay = Replay { title, attempt: played }
    await sleep(1.4s)
    if not played.strike() { break }
    await flying.show(played)
    flying.clear()
  }

  // This stays until it's dismissed, or Strike might appear under a click that was meant for Stop.
  @replay = Replay { title, attempt: played }
}

pub fn stop() {
  if @replay is none { return }
  watch.stop()
  flying.clear()
  @replay = none
}
