// Takes generated steps on the page and in a plain model, which only counts strokes.
import test_tabs { BrowserTab, css, wait }
import ./helpers { feeble_tap, go_to, line_up, open_muted, score }
import ./rules/gardens { Garden }
import ./rules/par { gardeners_round }

with test_tabs

// `hoops` has how many are passed after each of the gardener's strokes, starting with none.
table Visited | garden: Garden  | hoops: List<Int> {
  vicarage    | Garden.vicarage | [0, 1, 2, 3]
  rectory     | Garden.rectory  | [0, 1, 1, 2, 3, 4]
}

// Only `pause` lets time pass, so any other step can come while the balls roll.
type Step = play_well | miss | pause | undo | restart | visit(Visited) | watch_gardener | reopen
type Steps = List<Step> where it.size <= 16

data Tally { good: Size = 0, has_missed: Bool = false }
data Standing { run: Tally = Tally {}, record: Tally = Tally {}, retakes: Int = 3 }

data Model {
  place: Visited = :vicarage,
  standings: [Standing; 2] = [Standing {}, Standing {}],
  rolling: Tally? = none,
  is_watching: Bool = false,
}

fn Tally.strokes(self) -> Int {
  @good + (if @has_missed { 1 } else { 0 })
}

fn Model.here(self) -> edit Standing { @standings[Int(@place)] }
fn Model.is_idle(self) -> Bool { @rolling is none and not @is_watching }
fn Model.is_full(self, tally: Tally) -> Bool { tally.good == @place.hoops.size - 1 }

fn Model.is_aiming(self) -> Bool {
  @is_idle() and not @here().run.has_missed and not @is_full(@here().run)
}

fn Model.can_retake(self) -> Bool {
  run = @here().run
  @is_idle() and @here().retakes > 0 and run.strokes() > 0 and not @is_full(run)
}

fn Model.come_to_rest(edit self) {
  run = @rolling.take() else return
  @here().run = run
  if run.good >= @here().record.good { @here().record = run }
}

fn Model.take_step(edit self, step: Step) {
  // The garden that's open already can't be chosen again.
  if step == :visit(@place) { return }

  // However the player leaves a stroke that's rolling, it stands.
  if step is not :play_well | :miss | :undo { @come_to_rest() }
  if step is :restart | :visit(_) | :reopen { @is_watching = false }

  run = @here().run
  match step {
    :play_well if @is_aiming() => @rolling = Tally { good: run.good + 1 }
    :miss if @is_aiming() => @rolling = Tally { ..run, has_missed: true }
    :undo if @can_retake() => {
      @here().run = Tally { good: run.strokes() - 1 }
      @here().retakes -= 1
    }
    :restart => @here() = Standing { record: @here().record }
    :visit(place) => @place = place
    :watch_gardener => @is_watching = true
    :reopen => {
      for edit standing in @standings { standing = Standing { record: standing.record } }
    }
    else => {}
  }
}

// The keys are pressed even when they should do nothing.
fn take_step(tab: BrowserTab, step: Step, model: Model) {
  match step {
    :play_well | :miss => {
      if model.is_aiming() {
        next = gardeners_round(model.place.garden)[model.here().run.good]
        line_up(tab, if step == :miss { feeble_tap } else { next })
      }

      tab.press("s")
    }
    :pause => wait(4s)
    :undo => tab.press("r")
    :restart => tab.press("n")
    :visit(place) => go_to(tab, place.garden)
    :watch_gardener => tab.click("Watch the gardener's round")
    :reopen => tab.reload()
  }
}

fn expect_to_show(tab: BrowserTab, model: Model) {
  Standing { run, record, retakes } = model.here()
  hoops = model.place.hoops
  all = hoops[hoops.size - 1]
  expect tab.count(css(".diagram .number")) == record.strokes()
  expect tab.count(css(".diagram .hoop.passed")) == hoops[record.good]
  expect tab.is_visible("Stop watching") == model.is_watching
  expect tab.is_enabled("Aim") == model.is_aiming()
  if model.is_watching { return }

  expect score(tab)[..2] == ["{hoops[run.good]} of {all}", "{run.strokes()}"]
  expect tab.is_enabled("Retake ({retakes})") == model.can_retake()

  // Exactly one button leads to a new run, unless this one is as good as new.
  is_over = run.has_missed or model.is_full(run)
  is_new = run == Tally {} and retakes == 3
  expect tab.is_visible("Play again") == is_over
  expect tab.is_enabled("Start over") == not (is_over or is_new)
}

fn follow(steps: [Step]) {
  tab = open_muted()
  tab.set_frame_rate(10)
  var model = Model {}
  for step in steps {
    take_step(tab, step, model)
    model.take_step(step)
    expect_to_show(tab, model)
  }
}

test "strokes, retakes, visits, replays and reloads agree with a plain model" (steps: Steps) {
  set_time_limit(120s)
  follow([Step.play_well, :pause] + steps + [:visit(:rectory), :visit(:vicarage)])
}

test "used retakes stay used through a visit and a replay, and each garden has its own" {
  set_time_limit(120s)
  follow([
    :miss, :pause, :undo, :miss, :visit(:rectory), :miss, :pause, :undo, :visit(:vicarage), :undo,
    :watch_gardener, :undo, :visit(:rectory), :visit(:vicarage), :play_well, :pause, :undo, :miss,
    :pause, :undo, :restart,
  ])
}

test "a stroke that's rolling goes on the record when you start over, and a full round is final" {
  set_time_limit(120s)
  follow([
    :play_well, :restart, :visit(:rectory), :play_well, :pause, :play_well, :pause, :play_well,
    :pause, :play_well, :pause, :play_well, :pause, :undo, :miss, :pause, :reopen,
  ])
}

test "a stroke that's rolling goes on the record when you reload" {
  set_time_limit(120s)
  follow([:play_well, :pause, :miss, :reopen])
}
