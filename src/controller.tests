// These tests run the controller through simulated days, on which timers, network and disk fail.
import random
import ./fake_darkroom { Darkroom, Hazards, Printer, Sheet, sheets }
import ./fake_journal { FakeJournal }
import ./fake_timer { Timer }
import ./paper { check_drops, check_paper, day_of_burns }

// Answers one report, for the tests in late_replies.tests and notebook.tests.
pub fn reply_to(edit controller: Controller, report: Str) -> Text {
  protocol.format(controller.answer(protocol.parse(report) else panic("{report} isn't a report")))
}

const bad_day = Hazards {
  loss: 25,
  copying: 25,
  long_delay: 15,
  reboot: 4,
  restart: 5,
  pause: 50,
  any_key: 30,
  echo: 50,
}

// Serves a simulated darkroom until every printer has finished, and returns the printers. The
// controller restarts whenever the darkroom stops it.
fn run_day(
  seed: u64,
  hazards: Hazards,
  uses_tags: Bool = true,
  to_run: [Sheet] = sheets,
  failure_percent: Int = 20,
) -> List<Printer> {
  with Timers = Darkroom(seed, hazards, uses_tags, to_run),
      Journal = FakeJournal { rng: random.new(seed), failure_percent } {
    while not Timers.is_finished() {
      var controller = Journal.restart()
      controller.serve()
    }

    Timers.printers
  }
}

const strips_in_all = sheets.sum(sheet => sheet.times.size)

test "if no timer reboots, each strip is exposed exactly once" (seed: u64) {
  for printer in run_day(seed, Hazards { ..bad_day, reboot: 0 }, uses_tags: each(true, false)) {
    check_paper(printer.timer)
    expect printer.timer.paper.size == strips_in_all
  }
}

test "whatever fails, no strip is skipped, or exposed again without Redo" (seed: u64) {
  hazards = Hazards { ..bad_day, cancel: each(0, 2) }
  for printer in run_day(seed, hazards, uses_tags: each(true, false)) { check_paper(printer.timer) }
}

test "a printer who presses the key that the display asks for is never refused" (seed: u64) {
  printers = run_day(seed, Hazards { ..bad_day, any_key: 0 }, uses_tags: each(true, false))
  expect before Timers.reply(reply) { reply.answer is not :refused(_) }
  for printer in printers { check_paper(printer.timer) }
}

test "whatever fails, a print only loses a burn for each press of Drop" (seed: u64) {
  hazards = Hazards { ..bad_day, reboot: each(0, 4), drop: 40 }
  printers = run_day(seed, hazards, uses_tags: each(true, false), to_run: day_of_burns)
  for printer in printers { check_drops(printer.timer) }
}

fn Timer.has_given_up(self, message: Message) -> Bool {
  @given_up.any(press => {
    sent = protocol.parse("{@name} {press.boot} {press.sequence} {press.key}")
    sent?.name == message.name and sent?.report == message.report
  })
}

// The printer takes it that the key did nothing, and goes on to other keys or opens the easel.
test "a key that a timer has given up never takes effect, before or afterward" (seed: u64) {
  set_time_limit(120s)
  hazards = Hazards { ..bad_day, cancel: each(0, 2), drop: each(0, 20) }
  timers = run_day(seed, hazards).map(printer => printer.timer)
  expect before Journal.save(_, _) {
    last Timers.next_report returned :ok(message)
      and not timers.any(timer => timer.has_given_up(message))
  }
}

// These timers count their boots, so the test can tell which is later, as the controller can't. It
// has its own loop in place of `run_day`, to look at the enlarger around each report.
test "once a boot has polled a sheet's standing order, no earlier boot's key acts" (seed: u64)
    with Timers = Darkroom(
      seed,
      Hazards { ..bad_day, long_delay: 50, reboot: 6, pause: 85, cancel: 2, drop: 20 },
      uses_tags: each(true, false),
    ),
      Journal = FakeJournal { rng: random.new(seed), failure_percent: 20 } {
  var heard_boots = Map<Name, Int>()
  while not Timers.is_finished() {
    var controller = Journal.restart()
    while Timers.next_report() is :ok(message) {
      Message { name, report, .. } = message
      standing = controller.enlarger(name)
      reply = controller.answer(message)
      _ = Timers.reply(reply)

      boot = Int(report.boot)
      if boot < (heard_boots.get(name) else 0) {
        expect report.event is :poll | :lamp_off or controller.enlarger(name) == standing
      } else if report.event is :poll
          and report.sequence == standing.sequence
          and standing.phase is not :idle | :finished
          and reply.answer is not :later {
        heard_boots[name] = boot
      }
    }
  }
}

test "a timer never shows an order that had been replaced before it started" (seed: u64) {
  printers = run_day(seed, Hazards { ..bad_day, cancel: each(0, 2) })
  for printer in printers { expect printer.outdated_orders.is_empty() }
}

// Whether its latest change completed or dropped a strip.
fn Enlarger.has_just_moved_on(self) -> Bool {
  @phase is :waiting | :finished and @renumberings == 0
}

// Nobody presses Drop on this day, so a sheet only moves on by completing a strip.
test "lamp off comes before the record, and the record before the next exposure" (seed: u64) {
  set_time_limit(120s)
  printers = run_day(seed, bad_day, uses_tags: each(true, false), failure_percent: 0)
  expect Journal.save.calls.count(call => call.args.enlarger.has_just_moved_on())
    == printers.size * strips_in_all

  expect before Journal.save(name, saved) {
    not saved.has_just_moved_on()
      or (last Timers.next_report returned :ok(message)
        and message.name == name
        and message.report.event is :lamp_off)
  }

  // An order that's given again only records what was on record already.
  expect before Journal.save(name, saved) {
    saved.renumberings == 0
      or any Journal.save(earlier_name, earlier) returned true {
        earlier_name == name
          and earlier.sequence == saved.sequence - 1
          and earlier.order() == saved.order()
      }
  }

  expect before Timers.reply(reply) {
    if reply.answer is :order(:expose(strip, _)) and strip.number > 0 {
      any Journal.save(name, saved) returned true {
        name == reply.name
          and saved.phase is :waiting
          and saved.completed == strip.number
          and saved.times.size == strip.of
      }
    }
  }

  // An exposure is on record before it's ordered, so a restart can't order it under another number.
  expect before Timers.reply(reply) {
    if reply.answer is :order(:expose(_, boot)) {
      any Journal.save(name, saved) returned true {
        name == reply.name and saved.sequence == reply.sequence and saved.phase == :exposing(boot)
      }
    }
  }
}

test "a broken socket ends the server"
    with Timers = Darkroom(0, Hazards {}), Journal = FakeJournal {} {
  Timers.next_report.answer_next(:broken)
  var controller = Controller {}
  expect controller.serve() fails SocketFailed {}
}
