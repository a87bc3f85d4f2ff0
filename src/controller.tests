import random
import ./fake_darkroom { Darkroom, Hazards, Sheet, sheets }
import ./fake_journal { FakeJournal }
import ./fake_timer { Lighting, Timer }

// Answers one report, for the tests in late_replies.tests and notebook.tests.
pub fn reply_to(edit controller: Controller, report: Str) -> Text {
  protocol.format(controller.answer(protocol.parse(report) else panic("{report} isn't a report")))
}

const bad_day = Hazards {
  loss: 25,
  copying: 25,
  long_delay: 15,
  reboot: 4,
  restart: 5,
  pause: 50,
  any_key: 30,
  echo: 50,
}

fn sheet_of(lighting: Lighting) -> Sheet {
  sheets.first_where(sheet => sheet.times.size == lighting.strips)
    else panic("nobody set that sheet")
}

fn Lighting.ends_sheet(self) -> Bool { @ran_full_time and @strip == @strips - 1 }

// Returns the key that the printer pressed for this very exposure, when the display asked for it.
fn Timer.key_for(self, lighting: Lighting) -> Text? {
  press = try @keys.first_where(press => {
    press.boot == lighting.boot
      and press.sequence == lighting.sequence - 1
      and match press.display {
        "wait" => press.key == "press"
        "interrupted" => press.key == "redo"
        else => press.key == sheet_of(lighting).start_key
      }
  })

  press.key
}

// Judges a printer's sheets only by the light that fell on them, and the keys that were pressed.
fn check_paper(timer: Timer) {
  for index, lighting in timer.paper {
    sheet = sheet_of(lighting)
    expect lighting.time == sheet.times[lighting.strip]
    expect lighting.kind == sheet.kinds.get(lighting.strip)
    key = timer.key_for(lighting) else panic("nobody pressed a key for order {lighting.sequence}")

    previous = timer.paper.get(index - 1)
    since = previous?.sequence else 0
    expect lighting.sequence > since
    pressed = timer.keys
      .filter(press => since <= press.sequence < lighting.sequence)
      .map(press => press.key)
    is_new_sheet = lighting.strip == 0
      and key != "press"
      and pressed.has(sheet.start_key)
      and ((previous?.ends_sheet() else true) or pressed.has("cancel"))
    if is_new_sheet { continue }

    // Otherwise it's the next strip of the same sheet, or the same strip again by Redo.
    before = previous else panic("the first light isn't a first strip")
    expect lighting.strips == before.strips
    if lighting.strip == before.strip {
      expect key == "redo"
    } else {
      expect lighting.strip == before.strip + 1 and before.ran_full_time
    }
  }

  for sheet in sheets {
    expect timer.paper.any(lighting => lighting.ends_sheet() and sheet_of(lighting) == sheet)
  }
}

const strips_in_all = sheets.sum(sheet => sheet.times.size)

test "if no timer reboots, each strip is exposed exactly once" (seed: u64)
    with Timers = Darkroom(seed, Hazards { ..bad_day, reboot: 0 }, uses_tags: each(true, false)),
      Journal = FakeJournal { rng: random.new(seed), failure_percent: 20 } {
  while not Timers.is_finished() {
    var controller = Journal.restart()
    controller.serve()
  }

  for printer in Timers.printers {
    check_paper(printer.timer)
    expect printer.timer.paper.size == strips_in_all
  }
}

test "whatever fails, no strip is skipped, or exposed again without Redo" (seed: u64)
    with Timers =
        Darkroom(seed, Hazards { ..bad_day, cancel: each(0, 2) }, uses_tags: each(true, false)),
      Journal = FakeJournal { rng: random.new(seed), failure_percent: 20 } {
  while not Timers.is_finished() {
    var controller = Journal.restart()
    controller.serve()
  }

  for printer in Timers.printers { check_paper(printer.timer) }
}

test "a printer who presses the key that the display asks for is never refused" (seed: u64)
    with Timers = Darkroom(seed, Hazards { ..bad_day, any_key: 0 }, uses_tags: each(true, false)),
      Journal = FakeJournal { rng: random.new(seed), failure_percent: 20 } {
  while not Timers.is_finished() {
    var controller = Journal.restart()
    controller.serve()
  }

  expect before Timers.reply(reply) { reply.answer is not :refused(_) }
  for printer in Timers.printers { check_paper(printer.timer) }
}

// Each of this print's steps has a different time, by which a test can tell them apart.
const print_with_burns = Sheet {
  start_key: "print 0 burn 1 burn 1/2 dodge 1/3 burn 1/3 burn 1/6",
  times: ["0.8", "1.0", "0.4", "0.2", "0.3", "0.1"],
  kinds: ["plain", "burn", "burn", "dodge", "burn", "burn"],
}

const day_of_burns = [Sheet { start_key: "start 1 1 1", times: ["1.0"] }, print_with_burns]

// Counts the presses of a key that answered those orders. One that was given up doesn't count,
// unless the timer has no tags, since it may then have taken effect.
fn Timer.presses(self, key: Str, display: Str, from: Int, before: Int) -> Int {
  @keys.count(press => {
    press.key == key
      and press.display == display
      and from <= press.sequence < before
      and not (@uses_tags and @given_up.has(press))
  })
}

// Judges that print only by the light that fell on it, and the keys that were pressed. If the timer
// has tags and never reboots, each Drop that isn't refused takes out exactly one burn.
fn check_drops(timer: Timer) {
  Sheet { start_key, times, kinds } = print_with_burns
  var next = 0, since = 0
  for lighting in timer.paper.filter(lighting => lighting.kind is not none) {
    expect timer.keys.any(press => {
      press.boot == lighting.boot
        and press.sequence == lighting.sequence - 1
        and ["press", "redo", start_key[..]].has(press.key)
    })

    step = times.find(lighting.time) else panic("nobody set {lighting.time}")
    expect lighting.kind == kinds[step]
    if step < next {
      expect step == next - 1 and timer.presses("redo", "interrupted", since, lighting.sequence) > 0
    }

    check_left_out(timer, kinds[min(next, step)..step], since, lighting.sequence)
    next = step + 1
    since = lighting.sequence
  }

  check_left_out(timer, kinds[next..], since, Int.max_value())
}

fn check_left_out(timer: Timer, kinds: [Text], from: Int, before: Int) {
  drops = timer.presses("drop", "wait", from, before)
  expect kinds.all(kind => kind == "burn")
  expect if timer.uses_tags and timer.boot == 1 { kinds.size == drops } else { kinds.size <= drops }
}

test "whatever fails, a print only loses a burn for each press of Drop" (seed: u64)
    with Timers = Darkroom(
      seed,
      Hazards { ..bad_day, reboot: each(0, 4), drop: 40 },
      uses_tags: each(true, false),
      to_run: day_of_burns,
    ),
      Journal = FakeJournal { rng: random.new(seed), failure_percent: 20 } {
  while not Timers.is_finished() {
    var controller = Journal.restart()
    controller.serve()
  }

  for printer in Timers.printers { check_drops(printer.timer) }
}

fn Timer.has_given_up(self, message: Message) -> Bool {
  @given_up.any(press => {
    sent = protocol.parse("{@name} {press.boot} {press.sequence} {press.key}")
    sent?.name == message.name and sent?.report == message.report
  })
}

// The printer takes it that the key did nothing, and goes on to other keys or opens the easel.
test "a key that a timer has given up never takes effect, before or afterward" (seed: u64)
    with Timers = Darkroom(seed, Hazards { ..bad_day, cancel: each(0, 2), drop: each(0, 20) }),
      Journal = FakeJournal { rng: random.new(seed), failure_percent: 20 } {
  set_time_limit(120s)
  while not Timers.is_finished() {
    var controller = Journal.restart()
    controller.serve()
  }

  timers = Timers.printers.map(printer => printer.timer)
  expect before Journal.save(_, _) {
    last Timers.next_report returned :ok(message)
      and not timers.any(timer => timer.has_given_up(message))
  }
}

// These timers count their boots, so the test can tell which is later, as the controller can't.
test "once a boot has polled a sheet's standing order, no earlier boot's key acts" (seed: u64)
    with Timers = Darkroom(
      seed,
      Hazards { ..bad_day, long_delay: 50, reboot: 6, pause: 85, cancel: 2, drop: 20 },
      uses_tags: each(true, false),
    ),
      Journal = FakeJournal { rng: random.new(seed), failure_percent: 20 } {
  var heard_boots = Map<Name, Int>()
  while not Timers.is_finished() {
    var controller = Journal.restart()
    while Timers.next_report() is :ok(message) {
      Message { name, report, .. } = message
      standing = controller.enlarger(name)
      reply = controller.answer(message)
      _ = Timers.reply(reply)

      boot = Int(report.boot)
      if boot < (heard_boots.get(name) else 0) {
        expect report.event is :poll | :lamp_off or controller.enlarger(name) == standing
      } else if report.event is :poll
          and report.sequence == standing.sequence
          and standing.phase is not :idle | :finished
          and reply.answer is not :later {
        heard_boots[name] = boot
      }
    }
  }
}

test "a timer never shows an order that had been replaced before it started" (seed: u64)
    with Timers = Darkroom(seed, Hazards { ..bad_day, cancel: each(0, 2) }),
      Journal = FakeJournal { rng: random.new(seed), failure_percent: 20 } {
  while not Timers.is_finished() {
    var controller = Journal.restart()
    controller.serve()
  }

  for printer in Timers.printers { expect printer.outdated_orders.is_empty() }
}

fn Enlarger.has_just_completed(self) -> Bool {
  @phase is :waiting | :finished and @renumberings == 0
}

test "lamp off comes before the record, and the record before the next exposure" (seed: u64)
    with Timers = Darkroom(seed, bad_day, uses_tags: each(true, false)), Journal = FakeJournal {} {
  set_time_limit(120s)
  while not Timers.is_finished() {
    var controller = Journal.restart()
    controller.serve()
  }

  expect Journal.save.calls.count(call => call.args.enlarger.has_just_completed())
    == Timers.printers.size * strips_in_all

  expect before Journal.save(name, saved) {
    not saved.has_just_completed()
      or (last Timers.next_report returned :ok(message)
        and message.name == name
        and message.report.event is :lamp_off)
  }

  // An order that's given again only records what was on record already.
  expect before Journal.save(name, saved) {
    saved.renumberings == 0
      or any Journal.save(earlier_name, earlier) returned true {
        earlier_name == name
          and earlier.sequence == saved.sequence - 1
          and earlier.order() == saved.order()
      }
  }

  expect before Timers.reply(reply) {
    if reply.answer is :order(:expose(strip, _)) and strip.number > 0 {
      any Journal.save(name, saved) returned true {
        name == reply.name
          and saved.phase is :waiting
          and saved.completed == strip.number
          and saved.times.size == strip.of
      }
    }
  }

  // An exposure is on record before it's ordered, so a restart can't order it under another number.
  expect before Timers.reply(reply) {
    if reply.answer is :order(:expose(_, boot)) {
      any Journal.save(name, saved) returned true {
        name == reply.name and saved.sequence == reply.sequence and saved.phase == :exposing(boot)
      }
    }
  }
}

test "a broken socket ends the server"
    with Timers = Darkroom(0, Hazards {}), Journal = FakeJournal {} {
  Timers.next_report.answer_next(:broken)
  var controller = Controller {}
  expect controller.serve() fails SocketFailed {}
}
