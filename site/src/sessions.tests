// Takes generated steps on the page and in a plain model, which only counts strokes.
import test_tabs { BrowserTab, css, wait }
import ./helpers { forecast, go_to, is_practice, line_up, open_game, score }
import ./rules/gardens { Garden }
import ./rules/par { gardeners_round }
import ./rules/sample_shots { feeble_tap }

with test_tabs

// `hoops` has how many are passed after each of the gardener's strokes, starting with none.
table Visited | garden: Garden  | hoops: List<Int> {
  vicarage    | Garden.vicarage | [0, 1, 2, 3]
  rectory     | Garden.rectory  | [0, 1, 1, 2, 3, 4]
}

// Only `pause` lets time pass, so any other step can come while the balls roll.
type Step =
  | play_well
  | miss
  | pause
  | undo
  | restart
  | visit(Visited)
  | watch_gardener
  | reopen
  | press_p
  | practice_record
  | use_stroke
  | ask

type Steps = List<Step> where it.size <= 16

data Tally { good: Size = 0, has_missed: Bool = false }
data Standing { run: Tally = Tally {}, record: Tally = Tally {}, retakes: Int = 3 }

data Model {
  place: Visited = :vicarage,
  standings: [Standing; 2] = [Standing {}, Standing {}],
  rolling: Tally? = none,
  is_watching: Bool = false,
  practice: Tally? = none,
  has_asked: Bool = false,
}

fn Tally.strokes(self) -> Int {
  @good + (if @has_missed { 1 } else { 0 })
}

fn Model.here(self) -> edit Standing { @standings[Int(@place)] }
fn Model.is_idle(self) -> Bool { @rolling is none and not @is_watching }
fn Model.is_full(self, tally: Tally) -> Bool { tally.good == @place.hoops.size - 1 }

fn Model.is_over(self, tally: Tally) -> Bool { tally.has_missed or @is_full(tally) }
fn Model.shown(self) -> Tally { @practice else @here().run }
fn Model.is_aiming(self) -> Bool { @is_idle() and not @is_over(@shown()) }
fn Model.can_practice(self) -> Bool { @is_idle() and @practice is none }
fn Model.can_practice_record(self) -> Bool { @can_practice() and @here().record.strokes() > 0 }

fn Model.can_retake(self) -> Bool {
  run = @here().run
  @is_idle() and @here().retakes > 0 and run.strokes() > 0 and not @is_full(run)
}

fn Model.can_undo(self) -> Bool { @is_idle() and @practice is some(it) and it.strokes() > 0 }

fn Model.can_use_stroke(self) -> Bool {
  Standing { run, retakes, .. } = @here()
  @is_aiming()
    and retakes > 0
    and not @is_full(run)
    and (@practice == run or @practice == Tally { good: max(run.strokes() - 1, 0) })
}

fn Model.open_practice(edit self, from: Tally) {
  @practice = if @is_over(from) { Tally { good: from.strokes() - 1 } } else { from }
}

fn Model.come_to_rest(edit self) {
  run = @rolling.take() else return
  if @practice is not none {
    @practice = run
    return
  }

  @here().run = run
  if run.good >= @here().record.good { @here().record = run }
}

fn Model.take_step(edit self, step: Step) {
  // The garden that's open already can't be chosen again.
  if step == :visit(@place) { return }
  if step == :restart and @is_watching { return }

  // However the player leaves a stroke that's rolling, it stands.
  if step is :pause | :restart | :visit(_) | :watch_gardener | :reopen { @come_to_rest() }
  if step is :visit(_) | :reopen { @is_watching = false }
  if step is :visit(_) | :watch_gardener | :reopen { @practice = none }

  run = @shown()
  match step {
    :play_well if @is_aiming() => @rolling = Tally { good: run.good + 1 }
    :miss if @is_aiming() => @rolling = Tally { ..run, has_missed: true }
    :undo if @can_undo() => @practice = Tally { good: run.strokes() - 1 }
    :undo if @practice is none and @can_retake() => {
      @here().run = Tally { good: run.strokes() - 1 }
      @here().retakes -= 1
    }
    :restart if @practice is not none => @practice = Tally {}
    :restart => @here() = Standing { record: @here().record }
    :visit(place) => @place = place
    :watch_gardener => @is_watching = true
    :reopen => {}
    :press_p if @practice is not none => (@practice, @rolling) = (none, none)
    :press_p if @can_practice() => @open_practice(run)
    :practice_record if @can_practice_record() => @open_practice(copy @here().record)
    :use_stroke if @can_use_stroke() => {
      @practice = none
      @here().run = run
      @here().retakes -= 1
    }
    :ask if @practice is not none and @is_aiming() => {}
    else => return
  }

  @has_asked = step == :ask
}

// The keys are pressed even when they should do nothing.
fn take_step(tab: BrowserTab, step: Step, model: Model) {
  match step {
    :play_well | :miss => {
      if model.is_aiming() {
        next = gardeners_round(model.place.garden)[model.shown().good]
        line_up(tab, if step == :miss { feeble_tap } else { next })
      }

      tab.press("s")
    }
    :pause => wait(4s)
    :undo => tab.press("r")
    :restart => tab.press("n")
    :visit(place) => go_to(tab, place.garden)
    :watch_gardener => tab.click("Watch the gardener's round")
    :reopen => tab.reload()
    :press_p => tab.press("p")
    :practice_record => if model.can_practice_record() { tab.click("Practice it") }
    :use_stroke => if model.can_use_stroke() { tab.click("Use this stroke") }
    :ask => tab.press("g")
  }
}

fn expect_to_show(tab: BrowserTab, model: Model) {
  Standing { record, retakes, .. } = model.here()
  run = model.shown()
  hoops = model.place.hoops
  all = hoops[hoops.size - 1]
  expect tab.count(css(".diagram .number")) == record.strokes()
  expect tab.count(css(".diagram .hoop.passed")) == hoops[record.good]
  expect tab.is_visible("Stop watching") == model.is_watching
  expect tab.is_enabled("Aim") == model.is_aiming()
  expect is_practice(tab) == (model.practice is not none)
  expect tab.is_enabled("Practice it") == model.can_practice_record()
  expect forecast(tab).is_empty() == (model.practice is none or model.is_over(run))
  expect tab.texts(css(".gardener")).any(said => said != "") == model.has_asked
  if model.is_watching { return }

  expect score(tab)[..2] == ["{hoops[run.good]} of {all}", "{run.strokes()}"]
  if model.practice is none {
    expect tab.is_enabled("Retake ({retakes})") == model.can_retake()
    expect tab.is_enabled("Practice") == model.can_practice()
  } else {
    expect tab.is_enabled("Undo") == model.can_undo()
    expect tab.is_enabled("Use this stroke") == model.can_use_stroke()
  }

  // Exactly one button leads to a new run, unless this one is as good as new.
  is_over = model.is_over(run)
  is_new = run == Tally {} and (retakes == 3 or model.practice is not none)
  expect tab.is_visible("Play again") == is_over
  expect tab.is_enabled("Start over") == not (is_over or is_new)
}

fn follow(steps: [Step]) {
  tab = open_game(has_few_frames: true)
  var model = Model {}
  for step in steps {
    take_step(tab, step, model)
    model.take_step(step)
    expect_to_show(tab, model)
  }
}

test "strokes, retakes, visits, replays and reloads agree with a plain model" (steps: Steps) {
  set_time_limit(120s)
  follow([Step.play_well, :pause] + steps + [:visit(:rectory), :visit(:vicarage)])
}

type FewSteps = List<Step> where it.size <= 8

test "sessions that begin in practice agree with a plain model" (steps: FewSteps) {
  set_time_limit(120s)
  follow(
    [Step.play_well, :pause, :press_p] + steps + [:use_stroke, :visit(:rectory), :visit(:vicarage)]
  )
}

test "a run that's a full round, or has no retake left, can't use a stroke from practice" {
  set_time_limit(120s)
  follow([
    :press_p, :use_stroke, :miss, :pause, :practice_record, :ask, :use_stroke, :play_well, :pause,
    :press_p, :undo, :use_stroke, :press_p, :use_stroke, :press_p, :restart, :play_well, :pause,
    :play_well, :pause, :play_well, :pause, :press_p, :use_stroke, :play_well, :press_p,
  ])
}

test "used retakes stay used through a visit and a replay, and each garden has its own" {
  set_time_limit(120s)
  follow([
    :miss, :pause, :undo, :miss, :visit(:rectory), :miss, :pause, :undo, :visit(:vicarage), :undo,
    :watch_gardener, :undo, :visit(:rectory), :visit(:vicarage), :play_well, :pause, :undo, :miss,
    :pause, :undo, :restart,
  ])
}

test "a stroke that's rolling goes on the record when you start over, and a full round is final" {
  set_time_limit(120s)
  follow([
    :play_well, :restart, :visit(:rectory), :play_well, :pause, :play_well, :pause, :play_well,
    :pause, :play_well, :pause, :play_well, :pause, :undo, :miss, :pause, :reopen,
  ])
}

test "a stroke that's rolling stands, and goes on the record, when you reload" {
  set_time_limit(120s)
  follow([:play_well, :pause, :miss, :reopen])
}

test "a reload wins back no retake, however it was spent, and Start over does" {
  set_time_limit(120s)
  follow([
    :miss, :pause, :undo, :reopen, :press_p, :use_stroke, :reopen, :play_well, :pause, :miss,
    :pause, :press_p, :use_stroke, :reopen, :undo, :visit(:rectory), :reopen, :visit(:vicarage),
    :miss, :restart, :reopen,
  ])
}
