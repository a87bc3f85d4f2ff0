// What's proved of `Enlarger.decide`. The headings, and the rules under them, are in the order of
// README.md's "What's proved". A rule is about the calls that return, since `decide` would panic at
// order 2^56.
part of enlarger

spec fn Enlarger.is_under_way(self) -> Bool { @phase is not :idle | :finished }

// The number that the standing order had when it was first given.
spec fn Enlarger.first_sequence(self) -> Int { @sequence - @renumberings }

// Whether the printer has the same place, the same steps and the same latest test.
spec fn Enlarger.has_same_sheet(self, other: Enlarger) -> Bool {
  @completed == other.completed
    and @times == other.times
    and @kinds == other.kinds
    and @latest_test() == other.latest_test()
}

// Whether the enlarger is `earlier`, or could have come after it. A higher number isn't enough,
// since a late `off` goes by the number that an order was first given under. So the standing order
// was first given since `earlier`'s, or else it's that one renumbered.
spec fn Enlarger.is_at_or_after(self, earlier: Enlarger) -> Bool {
  self == earlier
    or @first_sequence() > earlier.sequence
    or (@sequence > earlier.sequence
      and @first_sequence() == earlier.first_sequence()
      and @phase == earlier.phase)
}

// `is_at_or_after` covers all that an enlarger can become, by any number of reports.
pub proof fn every_later_state_is_covered(earlier: Enlarger, before: Enlarger, report: Report) {
  require before.is_at_or_after(earlier)
  claim if before.decide(report) returns :become(after) { after.is_at_or_after(earlier) }
}

spec fn Report.is_key(self) -> Bool { @event is not :poll | :lamp_off }

spec fn Report.answers(self, enlarger: Enlarger) -> Bool { @sequence == enlarger.sequence }

// The times of the sheet that a Start or a Print asks for, or none if there's no such sheet.
spec fn Report.sheet_times(self, enlarger: Enlarger) -> List<Tenths>? {
  match @event {
    :start(some(plan)) => plan.times()
    :print(some(recipe)) => recipe.times(try enlarger.latest_test().get(recipe.strip))
    else => none
  }
}

// ## The seven kinds of report that make a new order

spec fn Report.begins_sheet(self, before: Enlarger) -> Bool {
  @answers(before) and not before.is_under_way() and @sheet_times(before) is not none
}

spec fn Report.exposes_strip(self, before: Enlarger) -> Bool {
  @answers(before) and (before.phase, @event) is (:waiting, :press) | (:interrupted(_), :redo)
}

spec fn Report.completes_strip(self, before: Enlarger) -> Bool {
  @event is :lamp_off
    and ((before.phase == :exposing(@boot) and @answers(before))
      or (before.phase == :interrupted(@boot) and @sequence + 1 == before.first_sequence()))
}

spec fn Report.drops_burn(self, before: Enlarger) -> Bool {
  @answers(before)
    and @event is :drop
    and before.phase is :waiting
    and before.kinds.get(before.completed) is some(:burn)
}

spec fn Report.cancels_sheet(self, before: Enlarger) -> Bool {
  @answers(before) and @event is :cancel and before.is_under_way()
}

spec fn Report.interrupts_strip(self, before: Enlarger) -> Bool {
  @answers(before) and @event is not :cancel and before.phase is :exposing(boot) and boot != @boot
}

spec fn Report.renumbers_order(self, before: Enlarger) -> Bool {
  @answers(before)
    and not @is_key()
    and before.phase is :waiting | :interrupted(_)
    and before.made_by != @boot
}

// Each of the seven always makes one, and no other report does. The rules below say what it is.
pub proof fn exactly_these_make_a_new_order(before: Enlarger, report: Report) {
  claim if before.decide(report) returns decision {
    (decision is :become(_))
      == (report.begins_sheet(before)
        or report.exposes_strip(before)
        or report.completes_strip(before)
        or report.drops_burn(before)
        or report.cancels_sheet(before)
        or report.interrupts_strip(before)
        or report.renumbers_order(before))
  }
}

// ## Times
// strips.stet and prints.stet claim what the times are, and `Enlarger.order` claims that an order
// gives the right one.

// Start makes a test and Print makes a print. Each begins at strip 0, with the times that it asks
// for.
pub proof fn a_sheet_begins_as_it_was_set(before: Enlarger, report: Report) {
  require report.begins_sheet(before)
  claim if before.decide(report) returns :become(after) {
    after.completed == 0
      and report.sheet_times(before) == after.times
      and if report.event is :print(some(recipe)) {
        after.is_print() and after.kinds == recipe.kinds()
      } else {
        not after.is_print()
      }
  }
}

// Whatever is reported while a print is under way, its plain step and dodges add up to what they
// did when it began.
pub proof fn a_print_keeps_its_whole_time(before: Enlarger, after: Enlarger, report: Report) {
  require before.is_under_way()
  require before.decide(report) is :become(next) and after == next
  claim untouched_light(after.kinds, after.times, after.times.size)
    == untouched_light(before.kinds, before.times, before.times.size)

  if after.times.size < before.times.size {
    prove every steps in 0..=after.times.size {
      untouched_light(after.kinds, after.times, steps) == untouched_light(
        before.kinds,
        before.times,
        if steps < before.completed { steps } else { steps + 1 },
      )
    }
  }
}

// ## Going through a sheet

// The order is for the boot that the key came from.
pub proof fn only_the_right_key_lights_the_lamp(before: Enlarger, report: Report) {
  claim if before.decide(report) returns :become(after) {
    if report.begins_sheet(before) or report.exposes_strip(before) {
      after.phase == :exposing(report.boot)
    } else {
      after.phase is not :exposing(_)
    }
  }
}

// A press can't expose a strip that may have had light already, since a sheet only comes to wait by
// completing a strip.
pub proof fn a_press_never_repeats_a_strip(before: Enlarger, report: Report) {
  require before.phase is not :waiting
  claim if before.decide(report) returns :become(after) and after.phase is :waiting {
    after.completed == before.completed + 1
  }
}

pub proof fn its_own_off_completes_a_strip(before: Enlarger, report: Report) {
  require report.completes_strip(before)
  claim if before.decide(report) returns :become(after) {
    after.completed == before.completed + 1
      and after.times == before.times
      and after.kinds == before.kinds
      and after.phase == if after.completed == after.times.size { :finished } else { :waiting }
  }
}

pub proof fn nothing_else_moves_a_sheet(before: Enlarger, report: Report) {
  claim if before.decide(report) returns :become(after) and not after.has_same_sheet(before) {
    report.begins_sheet(before) or report.completes_strip(before) or report.drops_burn(before)
  }
}

pub proof fn drop_takes_out_the_waiting_burn(before: Enlarger, report: Report) {
  require report.drops_burn(before)
  claim if before.decide(report) returns :become(after) {
    after.completed == before.completed
      and after.times == before.times[..before.completed] + before.times[before.completed + 1..]
      and after.kinds == before.kinds[..before.completed] + before.kinds[before.completed + 1..]
      and after.phase == if after.completed == after.times.size { :finished } else { :waiting }
  }
}

// By `a_repeat_does_nothing`, its copies take out no more.
pub proof fn drop_is_dark_and_takes_one_step_at_most(before: Enlarger, report: Report) {
  require report.event is :drop
  claim if before.decide(report) returns :become(after) {
    after.order() is not :expose(_, _) and after.times.size >= before.times.size - 1
  }
}

pub proof fn only_cancel_gives_up_a_sheet(before: Enlarger, report: Report) {
  claim if before.decide(report) returns :become(after) {
    (after.phase is :idle) == report.cancels_sheet(before)
  }
}

// So a reboot never leaves a sheet stuck at an exposure.
pub proof fn only_a_reboot_interrupts_a_strip(before: Enlarger, report: Report) {
  claim if before.decide(report) returns :become(after) {
    if report.interrupts_strip(before) {
      before.phase is :exposing(boot) and after.phase == :interrupted(boot)
    } else if after.phase is :interrupted(_) {
      before.phase == after.phase
    }
  }
}

// ## Withdrawing a key

pub proof fn renumbering_gives_the_same_order(before: Enlarger, report: Report) {
  require report.renumbers_order(before)
  claim if before.decide(report) returns :become(after) {
    after.order() == before.order() and after.phase == before.phase and after.has_same_sheet(before)
  }
}

// It notes whose report made it, and the number that it was first given under.
pub proof fn an_order_notes_where_it_came_from(before: Enlarger, report: Report) {
  claim if before.decide(report) returns :become(after) {
    after.made_by == report.boot
      and after.first_sequence()
        == if report.renumbers_order(before) { before.first_sequence() } else { after.sequence }
  }
}

// Once a boot has polled the standing order of a sheet that's under way, a key from before that
// boot does nothing, then or at any later time. Such a key can only quote an order that its timer
// heard, so not one that the polling boot made.
pub proof fn a_withdrawn_key_never_acts(
  before: Enlarger,
  made: Report,
  standing: Enlarger,
  poll: Report,
  later: Enlarger,
  key: Report,
) {
  require before.decide(made) == :become(standing) and standing.is_under_way()
  require poll.event is :poll and poll.answers(standing)
  require later.is_at_or_after(if standing.decide(poll) is :become(next) { next } else { standing })
  require key.is_key()
  require key.sequence <= if made.boot == poll.boot { before.sequence } else { standing.sequence }
  claim later.decide(key) is :stay
}

// No poll lights the lamp, or changes the printer's place, steps or latest test.
pub proof fn a_poll_is_harmless(before: Enlarger, report: Report) {
  require report.event is :poll
  claim if before.decide(report) returns :become(after) {
    after.order() is :wait(_) | :interrupted(_) and after.has_same_sheet(before)
  }
}

// ## Printing from a test
// `sheet_times` says that a print is made from a strip of the latest test, and
// `a_refusal_gives_its_true_reason` says why one isn't begun.

pub proof fn only_a_completed_strip_changes_the_test(before: Enlarger, report: Report) {
  claim if before.decide(report) returns :become(after) {
    after.latest_test()
      == if report.completes_strip(before) and not before.is_print() {
        before.times[..before.completed + 1]
      } else {
        before.latest_test()
      }
  }
}

// That goes for whatever is reported during a print, and whatever a Print key does.
pub proof fn no_print_changes_the_test(before: Enlarger, report: Report) {
  require not before.kinds.is_empty() or report.event is :print(_)
  claim if before.decide(report) returns :become(after) {
    after.latest_test() == before.latest_test()
  }
}

// ## Repeats and refusals

pub proof fn each_order_has_the_next_number(before: Enlarger, report: Report) {
  claim if before.decide(report) returns :become(after) { after.sequence == before.sequence + 1 }
}

// A report that has changed an enlarger does nothing if it comes again, then or at any later time.
pub proof fn a_repeat_does_nothing(before: Enlarger, later: Enlarger, report: Report) {
  require before.decide(report) is :become(after) and later.is_at_or_after(after)
  claim later.decide(report) is :stay
}

pub proof fn a_key_for_an_older_order_does_nothing(before: Enlarger, key: Report) {
  require key.is_key() and key.sequence < before.sequence
  claim before.decide(key) is :stay
}

// A timer repeats a key until it gets a newer order or a refusal, so it always gets one of them.
pub proof fn a_key_for_the_standing_order_is_answered(before: Enlarger, key: Report) {
  require key.is_key() and key.answers(before)
  claim if before.decide(key) returns decision { decision is not :stay }
}

// A key that has been refused does nothing if a copy of it comes, then or at any later time.
pub proof fn a_refused_key_never_acts(before: Enlarger, later: Enlarger, report: Report) {
  require before.decide(report) is :refuse(reason) and reason is not :unknown_sequence
  require later.is_at_or_after(before)
  claim later.decide(report) is not :become(_)
}

// Only a number that was never sent is refused, or else a key that answers the standing order.
pub proof fn a_refusal_gives_its_true_reason(before: Enlarger, report: Report) {
  claim if before.decide(report) returns decision {
    (decision is :refuse(:unknown_sequence)) == (report.sequence > before.sequence)
  }

  claim if before.decide(report) returns :refuse(reason) and report.sequence <= before.sequence {
    report.is_key()
      and report.answers(before)
      and reason == match report.event {
        :start(_) | :print(_) if before.is_under_way() => :wrong_key
        :print(some(recipe)) if recipe.strip >= before.latest_test().size => :no_such_strip
        :start(_) | :print(_) => :bad_settings
        else => :wrong_key
      }
  }
}
