import random
import ./fake_darkroom { Darkroom, Hazards, Lighting, sheet_times }

// A save that fails may leave its record behind, where a restart finds it unless it's cleared
// first.
type FakeJournal {
  rng: random.Rng = random.new(0),
  failure_percent: Int = 0,
  saved: Map<Name, Enlarger> = Map(),
  stray: (Name, Enlarger)? = none,
}

FakeJournal is Journal {
  fn save(edit self, name: Name, enlarger: Enlarger) -> Bool {
    if @rng.below(100) < @failure_percent {
      if @rng.below(2) == 0 { @stray = (name, enlarger) }
      return false
    }

    @saved[name] = enlarger
    true
  }

  fn is_sound(edit self) -> Bool {
    if @rng.below(2) == 0 { @stray = none }
    @stray is none
  }

  fn compact(self, enlargers: Map<Name, Enlarger>) { expect enlargers == @saved }
}

fn FakeJournal.restart(edit self) -> Controller {
  if @stray.take() is some((name, enlarger)) { @saved[name] = enlarger }
  Controller { enlargers: @saved }
}

const bad_day = Hazards { loss: 25, copying: 25, long_delay: 15, reboot: 4, restart: 5 }

// Judges a sheet only by the light that fell on it.
fn check_paper(paper: [Lighting]) {
  var strip = 0
  for index, lighting in paper {
    if index > 0 {
      previous = paper[index - 1]
      expect lighting.sequence > previous.sequence
      if lighting.strip != strip {
        expect previous.ran_full_time
        strip += 1
      } else {
        expect lighting.key == "redo"
      }
    }

    expect lighting.strip == strip and lighting.time == sheet_times[strip]
    expect lighting.key.words().first() is "start" | "press" | "redo"
  }

  expect strip == sheet_times.size - 1 and paper.last()?.ran_full_time == true
}

test "if no timer reboots, each strip is exposed exactly once" (seed: u64)
    with Timers = Darkroom(seed, Hazards { ..bad_day, reboot: 0 }),
      Journal = FakeJournal { rng: random.new(seed), failure_percent: 20 } {
  while not Timers.is_finished() {
    var controller = Journal.restart()
    controller.serve()
  }

  for timer in Timers.timers {
    check_paper(timer.paper)
    expect timer.paper.size == sheet_times.size
  }
}

test "whatever fails, no strip is skipped, or exposed again without Redo" (seed: u64)
    with Timers = Darkroom(seed, bad_day),
      Journal = FakeJournal { rng: random.new(seed), failure_percent: 20 } {
  while not Timers.is_finished() {
    var controller = Journal.restart()
    controller.serve()
  }

  for timer in Timers.timers { check_paper(timer.paper) }
}

test "lamp off comes before the record, and the record before the next exposure" (seed: u64)
    with Timers = Darkroom(seed, bad_day), Journal = FakeJournal {} {
  while not Timers.is_finished() {
    var controller = Journal.restart()
    controller.serve()
  }

  expect Journal.save.calls.count(call => call.args.enlarger.phase is :waiting | :finished) == 12

  expect before Journal.save(name, saved) {
    saved.phase is not :waiting | :finished
      or (last Timers.next_report returned :ok(message)
        and message.name == name
        and message.report.event is :lamp_off)
  }

  expect before Timers.reply(reply) {
    if reply.answer is :order(:expose(strip, _)) and strip.number > 0 {
      any Journal.save(name, saved) returned true {
        name == reply.name and saved.phase is :waiting and saved.completed == strip.number
      }
    }
  }

  // An exposure is on record before it's ordered, so a restart can't order it under another number.
  expect before Timers.reply(reply) {
    if reply.answer is :order(:expose(_, boot)) {
      any Journal.save(name, saved) returned true {
        name == reply.name and saved.sequence == reply.sequence and saved.phase == :exposing(boot)
      }
    }
  }
}

test "a broken socket ends the server"
    with Timers = Darkroom(0, Hazards {}), Journal = FakeJournal {} {
  Timers.next_report.answer_next(:broken)
  var controller = Controller {}
  expect controller.serve() fails SocketFailed {}
}
