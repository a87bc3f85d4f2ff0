// One enlarger's progress through a sheet, and the rules for changing it. A sheet is a test or a
// print, and a print's strips are its steps.
//
// The controller always has one standing order for the enlarger's timer. Each change makes a new
// order with the next sequence number, and each report quotes the order that it answers. So a
// report that has been acted on is out of date from then on, however often it arrives.
//
// When another boot polls a `wait` or `interrupted`, that order is renumbered, which puts any key
// from before the reboot out of date too.
import bytes { Bytes }
import ./prints { Recipe, StepKind, untouched_light }
import ./strips { Plan, Tenths }

// A number that a timer picks each time it starts, and has never used before.
pub type Boot = u64

pub type Event =
  | poll
  | lamp_off        // The exposure has run its full time.
  | start(Plan?)    // It's none if the settings aren't valid.
  | print(Recipe?)  // So is this.
  | press           // The printer has moved the paper.
  | redo            // The printer wants an interrupted strip exposed again.
  | drop            // The printer no longer wants the print's waiting step.
  | cancel

pub data Report { boot: Boot, sequence: Size, event: Event }

// An exposure is for one boot of the timer, since a timer that reboots forgets what it has done.
pub type Phase = idle | exposing(Boot) | waiting | interrupted(Boot) | finished

pub type Enlarger {
  pub readonly sequence: Size = 0,
  pub readonly phase: Phase = :idle,
  pub readonly times: List<Tenths> = [],
  pub readonly completed: Size = 0,         // This is also the number of the strip that's next.
  pub readonly kinds: List<StepKind> = [],  // A print has one for each step, and a test has none.

  // What `latest_test` was when this sheet began.
  pub readonly earlier_test: List<Tenths> = [],

  // The boot whose report made the standing order. A record from before renumbering has none.
  pub readonly made_by: Boot? = none,
  pub readonly renumberings: Size = 0,  // how many times the standing order has been given again
}
  where phase is :idle
      or if phase is :finished { completed == times.size } else { completed < times.size },
    kinds.is_empty() or kinds.size == times.size,
    renumberings <= sequence
  claim @completed <= @times.size  // That goes for a sheet that was cancelled too.

pub Enlarger is Bytes

pub fn Enlarger.new() -> Enlarger { Enlarger {} }

pub fn Enlarger.is_print(self) -> Bool { not @kinds.is_empty() }

// Returns the number that the standing order had when it was first given.
fn Enlarger.first_sequence(self) -> Size { @sequence - @renumberings }

// Returns the times of the latest test's complete strips. The list is empty if there's no test.
pub fn Enlarger.latest_test(self) -> List<Tenths> {
  if not @is_print() and @completed > 0 { @times[..@completed] } else { @earlier_test }
}

// A record from before there were prints has no `earlier_test`, so if its sheet has no complete
// strip, the latest test is in the record before it. Any other record is returned as it is.
pub fn Enlarger.loaded_after(self, previous: Enlarger) -> Enlarger {
  claim identical(result, Enlarger { ..self, earlier_test: result.earlier_test })
  claim result.latest_test()
    == if @latest_test().is_empty() { previous.latest_test() } else { @latest_test() }

  if @latest_test().is_empty() {
    Enlarger { ..self, earlier_test: previous.latest_test() }
  } else {
    self
  }
}

// Only a print's steps have a `kind`.
pub data Strip { number: Size, of: Size, time: Tenths, kind: StepKind? = none }
pub type Order = idle | expose(Strip, Boot) | wait(Strip) | interrupted(Strip) | finished

pub fn Enlarger.order(self) -> Order {
  // The printer moves the paper on `wait`, so that mustn't be shown for an interrupted strip.
  claim match result {
    :idle => @phase is :idle
    :expose(_, boot) => @phase == :exposing(boot)
    :wait(_) => @phase is :waiting
    :interrupted(_) => @phase is :interrupted(_)
    :finished => @phase is :finished and @completed == @times.size
  }

  // An order is about the first strip that isn't complete, and gives that strip's time.
  claim if result is :expose(strip, _) | :wait(strip) | :interrupted(strip) {
    strip.number == @completed and strip.of == @times.size and strip.time == @times[@completed]
  }

  // It says which kind of step that is during a print, and never during a test.
  claim if result is :expose(strip, _) | :wait(strip) | :interrupted(strip) {
    if @is_print() { strip.kind == @kinds[@completed] } else { strip.kind is none }
  }

  match @phase {
    :idle => :idle
    :exposing(boot) => :expose(@next_strip(), boot)
    :waiting => :wait(@next_strip())
    :interrupted(_) => :interrupted(@next_strip())
    :finished => :finished
  }
}

fn Enlarger.next_strip(self) -> Strip {
  require @completed < @times.size

  Strip {
    number: @completed,
    of: @times.size,
    time: @times[@completed],
    kind: if @is_print() { @kinds[@completed] } else { none },
  }
}

pub table Refusal    | word: Str {
  bad_settings       | "bad-settings"
  no_such_strip      | "no-such-strip"
  wrong_key          | "wrong-key"
  unknown_sequence   | "unknown-sequence"
  too_many_enlargers | "too-many-enlargers"
}

pub type Decision = become(Enlarger) | stay | refuse(Refusal)

pub fn Enlarger.decide(self, report: Report) -> Decision {
  // No sequence number is used for two orders.
  claim if result is :become(next) { next.sequence == @sequence + 1 }

  // A key or a poll only changes anything in answer to the standing order.
  claim if result is :become(_) and report.event is not :lamp_off { report.sequence == @sequence }

  // A `wait` or `interrupted` is given again just when another boot than the one that made it
  // quotes it in a poll or an `off`. Nothing else about the sheet changes.
  spec gives_again = @phase is :waiting | :interrupted(_)
    and report.event is :poll | :lamp_off
    and report.sequence == @sequence
    and @made_by != report.boot
  claim if gives_again {
    result is :become(next)
      and next.order() == @order()
      and next.phase == @phase
      and next.completed == @completed
      and next.times == @times
      and next.kinds == @kinds
      and next.latest_test() == @latest_test()
  }

  // Every order notes whose report made it, and the number that it was first given under.
  claim if result is :become(next) {
    next.made_by == report.boot
      and next.first_sequence() == if gives_again { @first_sequence() } else { next.sequence }
  }

  // Drop takes out the waiting burn and no other step, and the print waits for the next one if
  // there is one.
  spec drops_a_burn = report.event is :drop
    and report.sequence == @sequence
    and @phase is :waiting
    and @kinds.get(@completed) is some(:burn)
  claim if drops_a_burn {
    result is :become(next)
      and next.completed == @completed
      and next.times == @times[..@completed] + @times[@completed + 1..]
      and next.kinds == @kinds[..@completed] + @kinds[@completed + 1..]
      and next.phase == if @completed + 1 == @times.size { :finished } else { :waiting }
  }

  // Any other Drop that answers the standing order is refused, unless it tells of a reboot.
  claim if report.event is :drop and report.sequence == @sequence and not drops_a_burn {
    (@phase is :exposing(boot) and boot != report.boot) or result is :refuse(:wrong_key)
  }

  // A strip is completed when its own timer reports the lamp off, and at no other time. Nothing
  // else but a new sheet or that Drop moves the enlarger's place, or changes the times.
  spec names_the_exposure = (@phase == :exposing(report.boot) and report.sequence == @sequence)
    or (@phase == :interrupted(report.boot) and report.sequence + 1 == @first_sequence())
  claim if report.event is :lamp_off and names_the_exposure {
    result is :become(next) and next.completed == @completed + 1 and next.times == @times
  } else if result is :become(next)
      and report.event is not :start(_) | :print(_)
      and not drops_a_burn {
    next.completed == @completed and next.times == @times
  }

  // Start never moves a sheet that's under way. A new sheet begins at strip 0, with its plan's
  // times.
  claim if result is :become(next) and report.event is :start(settings) {
    if @phase is :idle | :finished {
      next.completed == 0 and settings is some(plan) and plan.times() == next.times
    } else {
      next.completed == @completed and next.times == @times
    }
  }

  // Nor does Print. A new print begins at its first step, and its times come from the chosen strip
  // of the latest test.
  claim if result is :become(next) and report.event is :print(settings) {
    if @phase is :idle | :finished {
      next.completed == 0
        and settings is some(recipe)
        and @latest_test().get(recipe.strip) is some(strip_time)
        and recipe.times(strip_time) == next.times
    } else {
      next.completed == @completed and next.times == @times
    }
  }

  // Start makes a test and Print makes a print, and a sheet stays what it was made.
  claim if result is :become(next) {
    match (@phase, report.event) {
      (:idle | :finished, :start(_)) => not next.is_print()
      (:idle | :finished, :print(some(recipe))) => next.is_print() and next.kinds == recipe.kinds()
      else => drops_a_burn or next.kinds == @kinds
    }
  }

  // The latest test only changes when a test sheet's strip is completed, and is then just that
  // sheet's complete strips.
  claim if result is :become(next) {
    next.latest_test()
      == if report.event is :lamp_off and names_the_exposure and not @is_print() {
        @times[..@completed + 1]
      } else {
        @latest_test()
      }
  }

  // The lamp comes on exactly when the right key answers the standing order.
  spec is_right_key = match report.event {
    :start(settings) =>
      @phase is :idle | :finished and settings is some(plan) and plan.times() is not none
    :print(settings) => @phase is :idle | :finished
      and settings is some(recipe)
      and @latest_test().get(recipe.strip) is some(strip_time)
      and recipe.times(strip_time) is not none
    :press => @phase is :waiting
    :redo => @phase is :interrupted(_)
    :poll | :lamp_off | :drop | :cancel => false
  }

  claim (result is :become(next) and next.phase is :exposing(_))
    == (report.sequence == @sequence and is_right_key)
  claim if result is :become(next) and next.phase is :exposing(boot) { boot == report.boot }

  // A press can't expose a strip that may have had light already, since a sheet only comes to wait
  // for one by completing a strip, or by dropping the waiting one before it.
  claim if result is :become(next) and next.phase is :waiting {
    next.completed == @completed + 1 or drops_a_burn or gives_again
  }

  // A strip is interrupted only when another boot answers the order to expose it.
  claim if result is :become(next) and next.phase is :interrupted(boot) and not gives_again {
    @phase == :exposing(boot) and report.boot != boot and report.sequence == @sequence
  }

  // A reboot never leaves a sheet stuck at an exposure. Whatever the new boot says to that order,
  // the strip is interrupted, unless it's Cancel.
  claim if @phase is :exposing(boot) and report.boot != boot and report.sequence == @sequence {
    result is :become(next) and (report.event is :cancel or next.phase == :interrupted(boot))
  }

  // A sheet is never dropped with strips to go, unless the printer cancels it.
  claim if result is :become(next) and next.phase is :idle { report.event is :cancel }

  // Cancel always gives up a sheet that's under way, whichever boot it comes from.
  spec is_under_way = @phase is not :idle | :finished
  claim if is_under_way and report.event is :cancel and report.sequence == @sequence {
    result is :become(next) and next.phase is :idle
  }

  // With no sheet under way, only Start or Print makes a new order.
  claim if result is :become(_) and not is_under_way {
    report.event is :start(_) | :print(_) and is_right_key
  }

  // Only a key or a number that was never sent is refused, and the reason that's given is true.
  claim (result is :refuse(:unknown_sequence)) == (report.sequence > @sequence)
  claim if result is :refuse(reason) and report.sequence <= @sequence {
    report.sequence == @sequence
      and report.event is not :poll | :lamp_off
      and reason == match report.event {
        :start(_) | :print(_) if is_under_way => :wrong_key
        :print(some(recipe)) if recipe.strip >= @latest_test().size => :no_such_strip
        :start(_) | :print(_) => :bad_settings
        else => :wrong_key
      }
  }

  // A timer repeats a key until it gets a newer order or a refusal, so it always gets one of them.
  claim if report.sequence == @sequence and report.event is not :poll | :lamp_off {
    result is not :stay
  }

  if report.sequence > @sequence { return :refuse(:unknown_sequence) }
  if @is_lamp_off(report) { return @complete_strip(report.boot) }
  if report.sequence < @sequence { return :stay }

  match (@phase, report.event) {
    (:exposing(_) | :waiting | :interrupted(_), :cancel) => @enter(:idle, report.boot)
    // Only a later boot can have seen this order, so the one that it was for is gone.
    (:exposing(boot), _) if boot != report.boot => @enter(:interrupted(boot), report.boot)
    // The network may still hold a key that answers this order, from before the timer rebooted.
    (:waiting | :interrupted(_), :poll | :lamp_off) if @made_by != report.boot =>
      @renumber(report.boot)
    (_, :poll | :lamp_off) => :stay
    (:idle | :finished, :start(plan)) => @start_test(plan, report.boot)
    (:idle | :finished, :print(recipe)) => @start_print(recipe, report.boot)
    (:waiting, :press) | (:interrupted(_), :redo) => @enter(:exposing(report.boot), report.boot)
    // A dodge can't be dropped, since its time is part of what the whole print needs.
    (:waiting, :drop) if @next_strip().kind is some(:burn) => @drop_step(report.boot)
    else => :refuse(:wrong_key)
  }
}

// Whether the report ends the latest exposure. One that's held up can arrive after the news of a
// reboot, which made the order that followed that exposure.
fn Enlarger.is_lamp_off(self, report: Report) -> Bool {
  report.event is :lamp_off and match @phase {
    :exposing(boot) => report.boot == boot and report.sequence == @sequence
    :interrupted(boot) => report.boot == boot and report.sequence == @first_sequence() - 1
    :idle | :waiting | :finished => false
  }
}

// Every new order starts from this, which numbers it and notes whose report made it.
fn Enlarger.next_order(self, boot: Boot) -> Enlarger {
  sequence = Size.of(@sequence + 1) else panic("an enlarger never gets 2^56 orders")
  Enlarger { ..self, sequence, made_by: boot, renumberings: 0 }
}

fn Enlarger.renumber(self, boot: Boot) -> Decision {
  :become(Enlarger { ..@next_order(boot), renumberings: @renumberings + 1 })
}

fn Enlarger.enter(self, phase: Phase, boot: Boot) -> Decision {
  proved require @completed < @times.size and phase is not :finished

  :become(Enlarger { ..@next_order(boot), phase })
}

fn Enlarger.complete_strip(self, boot: Boot) -> Decision {
  proved require @completed < @times.size

  completed = @completed + 1
  phase: Phase = if completed == @times.size { :finished } else { :waiting }
  :become(Enlarger { ..@next_order(boot), phase, completed })
}

fn Enlarger.drop_step(self, boot: Boot) -> Decision {
  proved require @completed < @times.size and @is_print()

  var times = @times, kinds = @kinds
  times.remove(@completed)
  kinds.remove(@completed)
  phase: Phase = if @completed == times.size { :finished } else { :waiting }
  :become(Enlarger { ..@next_order(boot), phase, times, kinds })
}

fn Enlarger.start_test(self, plan: Plan?, boot: Boot) -> Decision {
  times = plan?.times() else return :refuse(:bad_settings)
  @start_sheet(times, [], boot)
}

fn Enlarger.start_print(self, settings: Recipe?, boot: Boot) -> Decision {
  recipe = settings else return :refuse(:bad_settings)
  strip_time = @latest_test().get(recipe.strip) else return :refuse(:no_such_strip)
  times = recipe.times(strip_time) else return :refuse(:bad_settings)
  @start_sheet(times, recipe.kinds(), boot)
}

fn Enlarger.start_sheet(
  self,
  take times: List<Tenths>,
  take kinds: List<StepKind>,
  boot: Boot,
) -> Decision {
  proved require times.size > 0 and (kinds.is_empty() or kinds.size == times.size)

  :become(Enlarger {
    ..@next_order(boot),
    phase: :exposing(boot),
    times,
    completed: 0,
    kinds,
    earlier_test: @latest_test(),
  })
}

// Whether the enlarger's order could have come after `earlier`'s. It was first given since then, or
// it's that one given again.
spec fn Enlarger.follows(self, earlier: Enlarger) -> Bool {
  @first_sequence() > earlier.sequence
    or (@sequence > earlier.sequence
      and @first_sequence() == earlier.first_sequence()
      and @phase == earlier.phase)
}

// `follows` covers all that an enlarger can become, by any number of reports.
pub proof fn every_later_state_follows(
  earlier: Enlarger,
  before: Enlarger,
  after: Enlarger,
  report: Report,
) {
  require before == earlier or before.follows(earlier)
  require before.decide(report) is :become(next) and after == next
  claim after.follows(earlier)
}

// A report that has changed an enlarger does nothing if it comes again, then or at any later time.
pub proof fn a_repeat_does_nothing(before: Enlarger, later: Enlarger, report: Report) {
  require before.decide(report) is :become(next) and (later == next or later.follows(next))
  claim later.decide(report) is :stay
}

// A key that has been refused does nothing if a copy of it comes, then or at any later time.
pub proof fn a_refused_key_never_acts(before: Enlarger, later: Enlarger, report: Report) {
  require before.decide(report) is :refuse(reason) and reason is not :unknown_sequence
  require later == before or later.sequence > before.sequence
  claim later.decide(report) is not :become(_)
}

// Once a boot has polled the standing order of a sheet that's under way, a key from before that
// boot does nothing, then or at any later time. Such a key can only quote an order that its timer
// heard, so not one that the polling boot made.
pub proof fn a_withdrawn_key_never_acts(
  before: Enlarger,
  made: Report,
  standing: Enlarger,
  poll: Report,
  later: Enlarger,
  key: Report,
) {
  require before.decide(made) == :become(standing) and standing.phase is not :idle | :finished
  require poll.event is :poll and poll.sequence == standing.sequence
  require (later == standing and standing.decide(poll) is :stay)
    or later.sequence > standing.sequence
  require key.event is not :poll | :lamp_off
  require key.sequence <= if made.boot == poll.boot { before.sequence } else { standing.sequence }
  claim later.decide(key) is :stay
}

// No poll lights the lamp, or changes the printer's place, steps or latest test.
pub proof fn a_poll_is_harmless(before: Enlarger, after: Enlarger, report: Report) {
  require report.event is :poll and before.decide(report) is :become(next) and after == next
  claim after.order() is :wait(_) | :interrupted(_)
  claim after.completed == before.completed
    and after.times == before.times
    and after.kinds == before.kinds
    and after.latest_test() == before.latest_test()
}

// Whatever is reported during a print, and whatever a Print key does, the latest test stays as it
// is.
pub proof fn no_print_changes_the_test(before: Enlarger, after: Enlarger, report: Report) {
  require not before.kinds.is_empty() or report.event is :print(_)
  require before.decide(report) is :become(next) and after == next
  claim after.latest_test() == before.latest_test()
}

// Drop never makes an order to light the lamp, and takes out one step at most. By
// `a_repeat_does_nothing`, its copies take out no more.
pub proof fn drop_is_dark_and_takes_one_step_at_most(
  before: Enlarger,
  after: Enlarger,
  report: Report,
) {
  require report.event is :drop and before.decide(report) is :become(next) and after == next
  claim after.order() is not :expose(_, _)
  claim after.times.size >= before.times.size - 1
}

// Whatever is reported while a print is under way, its plain step and dodges add up to what they
// did when it began.
pub proof fn a_print_keeps_its_whole_time(before: Enlarger, after: Enlarger, report: Report) {
  require before.phase is not :idle | :finished
  require before.decide(report) is :become(next) and after == next
  claim untouched_light(after.kinds, after.times, after.times.size)
    == untouched_light(before.kinds, before.times, before.times.size)

  if after.times.size < before.times.size {
    prove every steps in 0..=after.times.size {
      untouched_light(after.kinds, after.times, steps) == untouched_light(
        before.kinds,
        before.times,
        if steps < before.completed { steps } else { steps + 1 },
      )
    }
  }
}
