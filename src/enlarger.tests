import ./f_stops { stops }

const plan = Plan { base: 80, increment: stops(1, 2), strips: 2 }
const first = Strip { number: 0, of: 2, time: 80 }
const second = Strip { number: 1, of: 2, time: 113 }

// Returns what the enlarger becomes, by a report that has to change it. Unless `sequence` is given,
// the report answers the standing order. journal.tests uses this too.
pub fn after_report(
  before: Enlarger,
  boot: Boot,
  event: Event,
  sequence: Size? = none,
) -> Enlarger {
  report = Report { boot, sequence: sequence else before.sequence, event }
  :become(next) = before.decide(report) else panic("nothing changed")
  next
}

// Changes the enlarger by such a report, and returns the new order.
fn Enlarger.apply(edit self, boot: Boot, sequence: Size, event: Event) -> Order {
  self = after_report(self, boot, event, sequence)
  @order()
}

// An enlarger whose order 1 is to expose the first strip, in boot 7.
fn exposing() -> Enlarger {
  var enlarger = Enlarger()
  expect enlarger.apply(7, 0, :start(plan)) == :expose(first, 7)
  enlarger
}

test "a sheet runs a strip at a time, and another can follow it" {
  var enlarger = exposing()
  expect enlarger.apply(7, 1, :lamp_off) == :wait(second)
  expect enlarger.apply(7, 2, :press) == :expose(second, 7)
  expect enlarger.apply(7, 3, :lamp_off) == :finished
  expect enlarger.apply(7, 4, :start(plan)) == :expose(first, 7)
}

test "a reboot between strips costs nothing" {
  var enlarger = exposing()
  _ = enlarger.apply(7, 1, :lamp_off)
  expect enlarger.decide(Report { boot: 8, sequence: each(0, 1), event: :poll }) is :stay
  expect enlarger.apply(8, 2, :poll) == :wait(second)
  expect enlarger.apply(8, 3, :press) == :expose(second, 8)
}

test "a new boot's key works before it has polled" {
  var enlarger = exposing()
  _ = enlarger.apply(7, 1, :lamp_off)
  expect enlarger.apply(8, 2, :press) == :expose(second, 8)
}

test "after a reboot during a strip, only Redo exposes it again" {
  var enlarger = exposing()
  expect enlarger.apply(8, 1, each(Event.poll, :lamp_off, :press, :drop)) == :interrupted(first)
  expect enlarger.decide(Report { boot: 8, sequence: 2, event: :press }) is :refuse(:wrong_key)
  expect enlarger.apply(8, 2, :redo) == :expose(first, 8)
  expect enlarger.decide(Report { boot: 7, sequence: 1, event: :lamp_off }) is :stay
}

test "a lamp-off report that arrives after news of a reboot completes the strip" {
  var enlarger = exposing()
  _ = enlarger.apply(8, 1, :poll)
  expect enlarger.decide(Report { boot: 8, sequence: each(1, 2), event: :lamp_off }) is :stay
  expect enlarger.apply(7, 1, :lamp_off) == :wait(second)
  expect enlarger.decide(Report { boot: 8, sequence: 2, event: :redo }) is :stay
}

test "a late poll from an earlier boot doesn't interrupt a strip" {
  expect exposing().decide(Report { boot: 6, sequence: 0, event: :poll }) is :stay
}

test "only Cancel works while the lamp is on" {
  var enlarger = exposing()
  event = each(Event.press, :redo, :drop, :start(plan))
  expect enlarger.decide(Report { boot: 7, sequence: 1, event }) is :refuse(:wrong_key)
  expect enlarger.apply(7, 1, :cancel) == :idle
  expect enlarger.decide(Report { boot: 7, sequence: 1, event: :lamp_off }) is :stay
}

test "a late copy of a Cancel that was refused doesn't give up the next sheet" {
  cancel = Report { boot: 7, sequence: 0, event: :cancel }
  expect Enlarger().decide(cancel) is :refuse(:wrong_key)
  expect exposing().decide(cancel) is :stay
}

test "bad settings and a number that was never sent are refused" {
  event = Event.start(each(none, some(Plan { ..plan, base: f_stops.max_tenths })))
  expect Enlarger().decide(Report { boot: 7, sequence: 0, event }) is :refuse(:bad_settings)
  expect exposing().decide(Report { boot: 7, sequence: 2, event: :lamp_off })
    is :refuse(:unknown_sequence)
}

test "a sheet becomes the latest test with its first complete strip, and not before" {
  var enlarger = exposing()
  expect enlarger.latest_test() == []
  _ = enlarger.apply(7, 1, :lamp_off)
  _ = enlarger.apply(7, 2, :press)
  expect enlarger.latest_test() == [80]
  _ = enlarger.apply(7, 3, :lamp_off)
  expect enlarger.latest_test() == [80, 113]

  other = Plan { ..plan, base: 200 }
  for sequence in [4, 6] {
    _ = enlarger.apply(7, sequence, :start(other))
    _ = enlarger.apply(7, sequence + 1, :cancel)
    expect enlarger.latest_test() == [80, 113]
  }

  _ = enlarger.apply(7, 8, :start(other))
  _ = enlarger.apply(7, 9, :lamp_off)
  _ = enlarger.apply(7, 10, :cancel)
  expect enlarger.latest_test() == [200]
}
