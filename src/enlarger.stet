// One enlarger's progress through a sheet, and the rules for changing it. A sheet is a test or a
// print, and a print's strips are its steps.
//
// The controller always has one standing order for the enlarger's timer. Each change makes a new
// order with the next sequence number, and each report quotes the order that it answers. So a
// report that has been acted on is out of date from then on, however often it arrives.
//
// When another boot polls a `wait` or `interrupted`, that order is renumbered, which puts any key
// from before the reboot out of date too.
part enlarger_claims

import bytes { Bytes }
import ./f_stops { Tenths }
import ./prints { Recipe, StepKind, untouched_light }
import ./strips { Plan }

// A number that a timer picks each time it starts, and has never used before.
pub type Boot = u64

pub type Event =
  | poll
  | lamp_off        // The exposure has run its full time.
  | start(Plan?)    // It's none if the settings aren't valid.
  | print(Recipe?)  // So is this.
  | press           // The printer has moved the paper.
  | redo            // The printer wants an interrupted strip exposed again.
  | drop            // The printer no longer wants the print's waiting step.
  | cancel

pub data Report { boot: Boot, sequence: Size, event: Event }

// An exposure is for one boot of the timer, since a timer that reboots forgets what it has done.
pub type Phase =
  | idle
  | exposing(exposure_boot: Boot)
  | waiting
  | interrupted(exposure_boot: Boot)  // the boot that was told to expose, and not the new one
  | finished

pub type Enlarger {
  pub readonly sequence: Size = 0,
  pub readonly phase: Phase = :idle,
  pub readonly times: List<Tenths> = [],
  pub readonly completed: Size = 0,         // This is also the number of the strip that's next.
  pub readonly kinds: List<StepKind> = [],  // A print has one for each step, and a test has none.

  // What `latest_test` was when this sheet began.
  pub readonly earlier_test: List<Tenths> = [],

  // The boot whose report made the standing order. A record from before renumbering has none.
  pub readonly made_by: Boot? = none,

  // How many times the standing order has been given again. It's kept so that a late `off` can
  // still be matched to its exposure, by `interrupted_sequence`.
  pub readonly renumberings: Size = 0,
}
  where phase is :idle
      or if phase is :finished { completed == times.size } else { completed < times.size },
    kinds.is_empty() or kinds.size == times.size,
    renumberings <= sequence
  claim @completed <= @times.size  // That goes for a sheet that was cancelled too.

pub Enlarger is Bytes

pub fn Enlarger.new() -> Enlarger { Enlarger {} }

pub fn Enlarger.is_print(self) -> Bool { not @kinds.is_empty() }

// Returns the times of the latest test's complete strips. The list is empty if there's no test.
pub fn Enlarger.latest_test(self) -> List<Tenths> {
  if not @is_print() and @completed > 0 { @times[..@completed] } else { @earlier_test }
}

// Only a print's steps have a `kind`.
pub data Strip { number: Size, of: Size, time: Tenths, kind: StepKind? = none }
pub type Order = idle | expose(Strip, Boot) | wait(Strip) | interrupted(Strip) | finished

pub fn Enlarger.order(self) -> Order {
  // The printer moves the paper on `wait`, so that mustn't be shown for an interrupted strip.
  claim match result {
    :idle => @phase is :idle
    :expose(_, boot) => @phase == :exposing(boot)
    :wait(_) => @phase is :waiting
    :interrupted(_) => @phase is :interrupted(_)
    :finished => @phase is :finished and @completed == @times.size
  }

  // An order is about the first strip that isn't complete, and gives that strip's time.
  claim if result is :expose(strip, _) | :wait(strip) | :interrupted(strip) {
    strip.number == @completed and strip.of == @times.size and strip.time == @times[@completed]
  }

  // It says which kind of step that is during a print, and never during a test.
  claim if result is :expose(strip, _) | :wait(strip) | :interrupted(strip) {
    if @is_print() { strip.kind == @kinds[@completed] } else { strip.kind is none }
  }

  match @phase {
    :idle => :idle
    :exposing(boot) => :expose(@next_strip(), boot)
    :waiting => :wait(@next_strip())
    :interrupted(_) => :interrupted(@next_strip())
    :finished => :finished
  }
}

fn Enlarger.next_strip(self) -> Strip {
  require @completed < @times.size

  Strip {
    number: @completed,
    of: @times.size,
    time: @times[@completed],
    kind: if @is_print() { @kinds[@completed] } else { none },
  }
}

pub table Refusal    | word: Str {
  bad_settings       | "bad-settings"
  no_such_strip      | "no-such-strip"
  wrong_key          | "wrong-key"
  unknown_sequence   | "unknown-sequence"
  too_many_enlargers | "too-many-enlargers"
}

pub type Decision = become(Enlarger) | stay | refuse(Refusal)

// What's proved of this is in enlarger_claims.stet.
pub fn Enlarger.decide(self, report: Report) -> Decision {
  if report.sequence > @sequence { return :refuse(:unknown_sequence) }
  if @ends_exposure(report) { return @complete_strip(report.boot) }
  if report.sequence < @sequence { return :stay }

  match (@phase, report.event) {
    (:exposing(_) | :waiting | :interrupted(_), :cancel) => @enter(:idle, report.boot)
    // Only a later boot can have seen this order, so the one that it was for is gone.
    (:exposing(exposure_boot), _) if exposure_boot != report.boot =>
      @enter(:interrupted(exposure_boot), report.boot)
    // The network may still hold a key that answers this order, from before the timer rebooted.
    (:waiting | :interrupted(_), :poll | :lamp_off) if @made_by != report.boot =>
      @renumber(report.boot)
    (_, :poll | :lamp_off) => :stay
    (:idle | :finished, :start(plan)) => @start_test(plan, report.boot)
    (:idle | :finished, :print(recipe)) => @start_print(recipe, report.boot)
    (:waiting, :press) | (:interrupted(_), :redo) => @enter(:exposing(report.boot), report.boot)
    // A dodge can't be dropped, since its time is part of what the whole print needs.
    (:waiting, :drop) if @next_strip().kind is some(:burn) => @drop_step(report.boot)
    else => :refuse(:wrong_key)
  }
}

// Whether the report is the `off` for the latest exposure. One that's held up can arrive after the
// news of a reboot.
fn Enlarger.ends_exposure(self, report: Report) -> Bool {
  report.event is :lamp_off and match @phase {
    :exposing(boot) => report.boot == boot and report.sequence == @sequence
    :interrupted(boot) => report.boot == boot and report.sequence == @interrupted_sequence()
    :idle | :waiting | :finished => false
  }
}

// Returns the number of the order to expose that was interrupted. Since then there has been one
// order for the news of the reboot, and one for each renumbering.
fn Enlarger.interrupted_sequence(self) -> Int { @sequence - @renumberings - 1 }

// Every new order starts from this, which numbers it and notes whose report made it.
fn Enlarger.next_order(self, made_by: Boot) -> Enlarger {
  sequence = Size.of(@sequence + 1) else panic("an enlarger never gets 2^56 orders")
  Enlarger { ..self, sequence, made_by, renumberings: 0 }
}

fn Enlarger.renumber(self, made_by: Boot) -> Decision {
  :become(Enlarger { ..@next_order(made_by), renumberings: @renumberings + 1 })
}

fn Enlarger.enter(self, phase: Phase, made_by: Boot) -> Decision {
  proved require @completed < @times.size and phase is not :finished

  :become(Enlarger { ..@next_order(made_by), phase })
}

fn Enlarger.complete_strip(self, made_by: Boot) -> Decision {
  proved require @completed < @times.size

  completed = @completed + 1
  phase = phase_after_strip(completed, @times.size)
  :become(Enlarger { ..@next_order(made_by), phase, completed })
}

fn Enlarger.drop_step(self, made_by: Boot) -> Decision {
  proved require @completed < @times.size and @is_print()

  var times = @times, kinds = @kinds
  times.remove(@completed)
  kinds.remove(@completed)
  phase = phase_after_strip(@completed, times.size)
  :become(Enlarger { ..@next_order(made_by), phase, times, kinds })
}

// Returns the phase of a sheet whose latest strip has just been completed or dropped.
fn phase_after_strip(completed: Size, strip_count: Size) -> Phase {
  if completed == strip_count { :finished } else { :waiting }
}

fn Enlarger.start_test(self, plan: Plan?, boot: Boot) -> Decision {
  times = plan?.times() else return :refuse(:bad_settings)
  @start_sheet(times, [], boot)
}

fn Enlarger.start_print(self, settings: Recipe?, boot: Boot) -> Decision {
  recipe = settings else return :refuse(:bad_settings)
  strip_time = @latest_test().get(recipe.strip) else return :refuse(:no_such_strip)
  times = recipe.times(strip_time) else return :refuse(:bad_settings)
  @start_sheet(times, recipe.kinds(), boot)
}

fn Enlarger.start_sheet(
  self,
  take times: List<Tenths>,
  take kinds: List<StepKind>,
  boot: Boot,
) -> Decision {
  proved require times.size > 0 and (kinds.is_empty() or kinds.size == times.size)

  :become(Enlarger {
    ..@next_order(boot),
    phase: :exposing(boot),
    times,
    completed: 0,
    kinds,
    earlier_test: @latest_test(),
  })
}

// This is only for loading old data. A record from before there were prints has no `earlier_test`,
// so if its sheet has no complete strip, the latest test is in the record before it. Any other
// record is returned as it is.
pub fn Enlarger.loaded_after(self, previous: Enlarger) -> Enlarger {
  claim identical(result, Enlarger { ..self, earlier_test: result.earlier_test })
  claim result.latest_test()
    == if @latest_test().is_empty() { previous.latest_test() } else { @latest_test() }

  if @latest_test().is_empty() {
    Enlarger { ..self, earlier_test: previous.latest_test() }
  } else {
    self
  }
}
