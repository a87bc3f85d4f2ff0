import random
import ./fake_darkroom { Darkroom, Hazards, Sheet, sheets }
import ./fake_timer { Lighting, Timer }

// A save that fails may leave its record behind, where a restart finds it unless it's cleared
// first.
type FakeJournal {
  rng: random.Rng = random.new(0),
  failure_percent: Int = 0,
  saved: Map<Name, Enlarger> = Map(),
  stray: (Name, Enlarger)? = none,
}

FakeJournal is Journal {
  fn save(edit self, name: Name, enlarger: Enlarger) -> Bool {
    if @rng.below(100) < @failure_percent {
      if @rng.below(2) == 0 { @stray = (name, enlarger) }
      return false
    }

    @saved[name] = enlarger
    true
  }

  fn is_sound(edit self) -> Bool {
    if @rng.below(2) == 0 { @stray = none }
    @stray is none
  }

  fn compact(self, enlargers: Map<Name, Enlarger>) { expect enlargers == @saved }
}

fn FakeJournal.restart(edit self) -> Controller {
  if @stray.take() is some((name, enlarger)) { @saved[name] = enlarger }
  Controller { enlargers: @saved }
}

const bad_day = Hazards {
  loss: 25,
  copying: 25,
  long_delay: 15,
  reboot: 4,
  restart: 5,
  pause: 50,
  any_key: 30,
  echo: 50,
}

fn sheet_of(lighting: Lighting) -> Sheet {
  sheets.first_where(sheet => sheet.times.size == lighting.strips)
    else panic("nobody set that sheet")
}

fn Lighting.ends_sheet(self) -> Bool { @ran_full_time and @strip == @strips - 1 }

// Returns the key that the printer pressed for this very exposure, when the display asked for it.
fn Timer.key_for(self, lighting: Lighting) -> Text? {
  press = try @keys.first_where(press => {
    press.boot == lighting.boot
      and press.sequence == lighting.sequence - 1
      and match press.display {
        "wait" => press.key == "press"
        "interrupted" => press.key == "redo"
        else => press.key == sheet_of(lighting).start_key
      }
  })

  press.key
}

// Judges a printer's sheets only by the light that fell on them, and the keys that were pressed.
fn check_paper(timer: Timer) {
  for index, lighting in timer.paper {
    sheet = sheet_of(lighting)
    expect lighting.time == sheet.times[lighting.strip]
    expect lighting.kind == sheet.kinds.get(lighting.strip)
    key = timer.key_for(lighting) else panic("nobody pressed a key for order {lighting.sequence}")

    previous = timer.paper.get(index - 1)
    since = previous?.sequence else 0
    expect lighting.sequence > since
    pressed = timer.keys
      .filter(press => since <= press.sequence < lighting.sequence)
      .map(press => press.key)
    is_new_sheet = lighting.strip == 0
      and key != "press"
      and pressed.has(sheet.start_key)
      and ((previous?.ends_sheet() else true) or pressed.has("cancel"))
    if is_new_sheet { continue }

    // Otherwise it's the next strip of the same sheet, or the same strip again by Redo.
    before = previous else panic("the first light isn't a first strip")
    expect lighting.strips == before.strips
    if lighting.strip == before.strip {
      expect key == "redo"
    } else {
      expect lighting.strip == before.strip + 1 and before.ran_full_time
    }
  }

  for sheet in sheets {
    expect timer.paper.any(lighting => lighting.ends_sheet() and sheet_of(lighting) == sheet)
  }
}

const strips_in_all = sheets.sum(sheet => sheet.times.size)

test "if no timer reboots, each strip is exposed exactly once" (seed: u64)
    with Timers = Darkroom(seed, Hazards { ..bad_day, reboot: 0 }, uses_tags: each(true, false)),
      Journal = FakeJournal { rng: random.new(seed), failure_percent: 20 } {
  while not Timers.is_finished() {
    var controller = Journal.restart()
    controller.serve()
  }

  for printer in Timers.printers {
    check_paper(printer.timer)
    expect printer.timer.paper.size == strips_in_all
  }
}

test "whatever fails, no strip is skipped, or exposed again without Redo" (seed: u64)
    with Timers =
        Darkroom(seed, Hazards { ..bad_day, cancel: each(0, 2) }, uses_tags: each(true, false)),
      Journal = FakeJournal { rng: random.new(seed), failure_percent: 20 } {
  while not Timers.is_finished() {
    var controller = Journal.restart()
    controller.serve()
  }

  for printer in Timers.printers { check_paper(printer.timer) }
}

test "a printer who presses the key that the display asks for is never refused" (seed: u64)
    with Timers = Darkroom(seed, Hazards { ..bad_day, any_key: 0 }, uses_tags: each(true, false)),
      Journal = FakeJournal { rng: random.new(seed), failure_percent: 20 } {
  while not Timers.is_finished() {
    var controller = Journal.restart()
    controller.serve()
  }

  expect before Timers.reply(reply) { reply.answer is not :refused(_) }
  for printer in Timers.printers { check_paper(printer.timer) }
}

// Each of this print's steps has a different time, by which a test can tell them apart.
const print_with_burns = Sheet {
  start_key: "print 0 burn 1 burn 1/2 dodge 1/3 burn 1/3 burn 1/6",
  times: ["0.8", "1.0", "0.4", "0.2", "0.3", "0.1"],
  kinds: ["plain", "burn", "burn", "dodge", "burn", "burn"],
}

const day_of_burns = [Sheet { start_key: "start 1 1 1", times: ["1.0"] }, print_with_burns]

// Counts the presses of a key that answered those orders. One that was given up doesn't count,
// unless the timer has no tags, since it may then have taken effect.
fn Timer.presses(self, key: Str, display: Str, from: Int, before: Int) -> Int {
  @keys.count(press => {
    press.key == key
      and press.display == display
      and from <= press.sequence < before
      and not (@uses_tags and @given_up.has(press))
  })
}

// Judges that print only by the light that fell on it, and the keys that were pressed. If the timer
// has tags and never reboots, each Drop that isn't refused takes out exactly one burn.
fn check_drops(timer: Timer) {
  Sheet { start_key, times, kinds } = print_with_burns
  var next = 0, since = 0
  for lighting in timer.paper.filter(lighting => lighting.kind is not none) {
    expect timer.keys.any(press => {
      press.boot == lighting.boot
        and press.sequence == lighting.sequence - 1
        and ["press", "redo", start_key[..]].has(press.key)
    })

    step = times.find(lighting.time) else panic("nobody set {lighting.time}")
    expect lighting.kind == kinds[step]
    if step < next {
      expect step == next - 1 and timer.presses("redo", "interrupted", since, lighting.sequence) > 0
    }

    check_left_out(timer, kinds[min(next, step)..step], since, lighting.sequence)
    next = step + 1
    since = lighting.sequence
  }

  check_left_out(timer, kinds[next..], since, Int.max_value())
}

fn check_left_out(timer: Timer, kinds: [Text], from: Int, before: Int) {
  drops = timer.presses("drop", "wait", from, before)
  expect kinds.all(kind => kind == "burn")
  expect if timer.uses_tags and timer.boot == 1 { kinds.size == drops } else { kinds.size <= drops }
}

test "whatever fails, a print only loses a burn for each press of Drop" (seed: u64)
    with Timers = Darkroom(
      seed,
      Hazards { ..bad_day, reboot: each(0, 4), drop: 40 },
      uses_tags: each(true, false),
      to_run: day_of_burns,
    ),
      Journal = FakeJournal { rng: random.new(seed), failure_percent: 20 } {
  while not Timers.is_finished() {
    var controller = Journal.restart()
    controller.serve()
  }

  for printer in Timers.printers { check_drops(printer.timer) }
}

fn Timer.has_given_up(self, message: Message) -> Bool {
  @given_up.any(press => {
    sent = protocol.parse("{@name} {press.boot} {press.sequence} {press.key}")
    sent?.name == message.name and sent?.report == message.report
  })
}

// The printer takes it that the key did nothing, and goes on to other keys or opens the easel.
test "a key that a timer has given up never takes effect, before or afterward" (seed: u64)
    with Timers = Darkroom(seed, Hazards { ..bad_day, cancel: each(0, 2), drop: each(0, 20) }),
      Journal = FakeJournal { rng: random.new(seed), failure_percent: 20 } {
  set_time_limit(120s)
  while not Timers.is_finished() {
    var controller = Journal.restart()
    controller.serve()
  }

  timers = Timers.printers.map(printer => printer.timer)
  expect before Journal.save(_, _) {
    last Timers.next_report returned :ok(message)
      and not timers.any(timer => timer.has_given_up(message))
  }
}

// These timers count their boots, so the test can tell which is later, as the controller can't.
test "once a boot has polled a sheet's standing order, no earlier boot's key acts" (seed: u64)
    with Timers = Darkroom(
      seed,
      Hazards { ..bad_day, long_delay: 50, reboot: 6, pause: 85, cancel: 2, drop: 20 },
      uses_tags: each(true, false),
    ),
      Journal = FakeJournal { rng: random.new(seed), failure_percent: 20 } {
  var heard_boots = Map<Name, Int>()
  while not Timers.is_finished() {
    var controller = Journal.restart()
    while Timers.next_report() is :ok(message) {
      Message { name, report, .. } = message
      standing = controller.enlarger(name)
      reply = controller.answer(message)
      _ = Timers.reply(reply)

      boot = Int(report.boot)
      if boot < (heard_boots.get(name) else 0) {
        expect report.event is :poll | :lamp_off or controller.enlarger(name) == standing
      } else if report.event is :poll
          and report.sequence == standing.sequence
          and standing.phase is not :idle | :finished
          and reply.answer is not :later {
        heard_boots[name] = boot
      }
    }
  }
}

test "a timer never shows an order that had been replaced before it started" (seed: u64)
    with Timers = Darkroom(seed, Hazards { ..bad_day, cancel: each(0, 2) }),
      Journal = FakeJournal { rng: random.new(seed), failure_percent: 20 } {
  while not Timers.is_finished() {
    var controller = Journal.restart()
    controller.serve()
  }

  for printer in Timers.printers { expect printer.outdated_orders.is_empty() }
}

fn Timer.due_report(edit self, now: Int) -> Text { @report(now) else panic("no report is due") }

fn Controller.reply_to(edit self, report: Str) -> Text {
  protocol.format(@answer(protocol.parse(report) else panic("{report} isn't a report")))
}

// Delivers the timer's next report, and the reply to it, which it returns.
fn Controller.exchange(edit self, edit timer: Timer, now: Int) -> Text {
  reply = @reply_to(timer.due_report(now))
  timer.hear(reply, now)
  reply
}

test "a late refusal, or another timer's, doesn't make a timer drop its off"
    with Journal = FakeJournal {} {
  var controller = Controller {}, timer = Timer { name: "left", uses_tags: false }
  timer.press("redo")
  old_refusal = controller.exchange(edit timer, 0)
  expect old_refusal == "left 0 refused wrong-key\n"
  timer.press("start 1 1 2")
  expect controller.exchange(edit timer, 0) == "left 1 expose 0 2 1.0 1\n"

  timer.run_lamp(1000)
  expect timer.report(1000) == "left 1 1 off"  // This one is lost.
  timer.hear(each(old_refusal[..], "right 1 refused wrong-key\n"), 1200)
  expect controller.exchange(edit timer, 1500) == "left 2 wait 1 2 2.0\n"
}

test "a late reply can't have a sheet exposed with dials that the printer has since changed"
    with Journal = FakeJournal {} {
  var controller = Controller {}, timer = Timer { name: "left" }

  // It's the refusal of a wrong key, or else the first order that a new timer hears.
  if each(false, true) { timer.press("redo") }
  late_reply = controller.reply_to(timer.due_report(0))
  if timer.memory.event == "redo" { timer.hear(late_reply, 0) }

  timer.press("start 8 1 2")
  slow_start = timer.due_report(100)
  timer.hear(late_reply, 200)
  timer.press("start 5 1 2")
  timer.hear(controller.reply_to(slow_start), 300)
  expect timer.paper.size == 1
  expect timer.keys.last()?.key == "start {timer.paper[0].time.trim_suffix(".0")} 1 2"
}

test "a late refusal can't have the lamp come on after the timer has taken Cancel"
    with Journal = FakeJournal {} {
  var controller = Controller {}, timer = Timer { name: "left" }
  timer.press("start 1 1 2")
  _ = controller.exchange(edit timer, 0)
  timer.run_lamp(1000)
  _ = controller.exchange(edit timer, 1000)
  timer.press("redo")
  old_refusal = controller.exchange(edit timer, 1100)

  timer.press("press")
  slow_press = timer.due_report(1200)
  timer.hear(old_refusal, 1300)
  timer.press("cancel")
  timer.hear(controller.reply_to(slow_press), 1400)
  expect timer.is_lit() and timer.keys.last()?.key == "press"
}

test "a late order can't ask for the paper to be moved when its strip was interrupted"
    with Journal = FakeJournal {} {
  var controller = Controller {}, timer = Timer { name: "left" }
  timer.press("start 1 1 3")
  _ = controller.exchange(edit timer, 0)
  timer.run_lamp(1000)
  old_wait = controller.exchange(edit timer, 1000)
  timer.press("press")
  _ = controller.exchange(edit timer, 1100)

  timer.reboot()
  timer.hear(old_wait, 1200)
  expect timer.memory.display == ""
  for now in [1500, 2000] { _ = controller.exchange(edit timer, now) }

  expect timer.memory.display == "interrupted"
}

fn Enlarger.has_just_completed(self) -> Bool {
  @phase is :waiting | :finished and @renumberings == 0
}

test "lamp off comes before the record, and the record before the next exposure" (seed: u64)
    with Timers = Darkroom(seed, bad_day, uses_tags: each(true, false)), Journal = FakeJournal {} {
  set_time_limit(120s)
  while not Timers.is_finished() {
    var controller = Journal.restart()
    controller.serve()
  }

  expect Journal.save.calls.count(call => call.args.enlarger.has_just_completed())
    == Timers.printers.size * strips_in_all

  expect before Journal.save(name, saved) {
    not saved.has_just_completed()
      or (last Timers.next_report returned :ok(message)
        and message.name == name
        and message.report.event is :lamp_off)
  }

  // An order that's given again only records what was on record already.
  expect before Journal.save(name, saved) {
    saved.renumberings == 0
      or any Journal.save(earlier_name, earlier) returned true {
        earlier_name == name
          and earlier.sequence == saved.sequence - 1
          and earlier.order() == saved.order()
      }
  }

  expect before Timers.reply(reply) {
    if reply.answer is :order(:expose(strip, _)) and strip.number > 0 {
      any Journal.save(name, saved) returned true {
        name == reply.name
          and saved.phase is :waiting
          and saved.completed == strip.number
          and saved.times.size == strip.of
      }
    }
  }

  // An exposure is on record before it's ordered, so a restart can't order it under another number.
  expect before Timers.reply(reply) {
    if reply.answer is :order(:expose(_, boot)) {
      any Journal.save(name, saved) returned true {
        name == reply.name and saved.sequence == reply.sequence and saved.phase == :exposing(boot)
      }
    }
  }
}

test "a broken socket ends the server"
    with Timers = Darkroom(0, Hazards {}), Journal = FakeJournal {} {
  Timers.next_report.answer_next(:broken)
  var controller = Controller {}
  expect controller.serve() fails SocketFailed {}
}

type UpToThree = Int where 0 <= it <= 3
type Few = Int where 1 <= it <= 3
type Adjustment = dodge | burn(stops: Few)
type Adjustments = List<Adjustment> where it.size <= 4

type LateEvent = poll | off | press | redo | drop | cancel

// With `run`, the printer does what the display asks for, that many times over. With `late`, the
// network holds a report up while the timer reboots.
type Action =
  | start(seconds: Few, strips: Few)
  | print(strip: UpToThree, adjustments: Adjustments)
  | run(Few)
  | drop
  | cancel
  | reboot
  | late(event: LateEvent, reboots: Few)
  | restart

type Actions = List<Action> where it.size <= 40

// A printer's notebook, written from the ticket. Strips are a stop apart, and each dodge is a stop.
data Notebook {
  test: List<Int> = [],           // the times of the latest test's complete strips
  steps: List<(Int, Text)> = [],  // the sheet's times, each with the word that ends its order
  done: Size = 0,
  display: Text = "idle",
  boot: Int = 1,
  number: Int = 0,                // the standing order's
  made_by: Int = 0,               // the boot whose report made it
  exposure: (Int, Int) = (0, 0),  // the boot and number of the latest order to expose
}

fn Notebook.order(self) -> Text {
  if @display is "idle" | "finished" { return @display }
  (time, word) = @steps[@done]
  boot = if @display == "expose" { " {@exposure.0}" } else { "" }
  "{@display} {@done} {@steps.size} {time / 10}.{time % 10}{boot}{word}"
}

fn Notebook.new_order(edit self, boot: Int) -> Text {
  @number += 1
  @made_by = boot
  if @display == "expose" { @exposure = (boot, @number) }
  @order()
}

fn Notebook.begin(edit self, boot: Int, take steps: List<(Int, Text)>) -> Text {
  self = Notebook { ..self, steps, done: 0, display: "expose" }
  @new_order(boot)
}

// Returns the answer that the report should get.
fn Notebook.note(edit self, boot: Int, quoted: Int, event: Str) -> Text {
  ends_exposure =
    event == "off" and @display is "expose" | "interrupted" and (boot, quoted) == @exposure
  if quoted < @number and not ends_exposure { return @order() }

  is_free = @display is "idle" | "finished"
  words = event.words().list()
  numbers = words.filter_map(word => word.to_int())
  match (words[0], @display[..]) {
    ("start", _) if is_free =>
      return @begin(boot, List.filled_by(numbers[2], n => ((10 * numbers[0]) << n, "")))
    ("print", _) if is_free => {
      total = @test.get(numbers[0]) else return "refused no-such-strip"
      var steps = List<(Int, Text)>()
      for at, stops in numbers[1..] {
        steps.push(
          if words[2 + 2 * at] == "dodge" {
            (total - (total + 1) / 2, " dodge")
          } else {
            ((total << stops) - total, " burn")
          }
        )
      }

      plain = total - steps.sum(((time, word)) => if word == " dodge" { time } else { 0 })
      if plain < 1 { return "refused bad-settings" }
      steps.insert(0, (plain, " plain"))
      return @begin(boot, steps)
    }
    ("off", _) if ends_exposure => {
      @done += 1
      if @steps[0].1 == "" { @test = @steps[..@done].map(((time, _)) => time) }
      @display = if @done == @steps.size { "finished" } else { "wait" }
    }
    ("poll", "expose") if boot != @exposure.0 => @display = "interrupted"
    ("poll" | "off", "wait" | "interrupted") if boot != @made_by => {}  // It's given again.
    ("poll" | "off", _) => return @order()
    ("press", "wait") | ("redo", "interrupted") => @display = "expose"
    ("drop", "wait") if @steps[@done].1 == " burn" => {
      @steps.remove(@done)
      if @done == @steps.size { @display = "finished" }
    }
    ("cancel", _) if not is_free => @display = "idle"
    else => return "refused wrong-key"
  }

  @new_order(boot)
}

fn Controller.compare_report(
  edit self,
  edit notebook: Notebook,
  boot: Int,
  quoted: Int,
  event: Str,
) {
  answer = notebook.note(boot, quoted, event)
  for _ in 0..2 {
    expect @reply_to("left {boot} {quoted} {event}") == "left {notebook.number} {answer}\n"
  }
}

// Compares a report that arrives at once.
fn Controller.compare(edit self, edit notebook: Notebook, event: Str) {
  Notebook { boot, number, .. } = notebook
  @compare_report(edit notebook, boot, number, event)
}

fn Controller.compare_reboot(edit self, edit notebook: Notebook) {
  notebook.boot += 1
  for _ in 0..2 { @compare(edit notebook, "poll") }
}

test "tests and prints in any order agree with a printer's notebook" (
  actions: Actions,
  keyed: Adjustments,
) with Journal = FakeJournal {} {
  var controller = Controller {}, notebook = Notebook {}

  // Random actions seldom get as far as a print's `wait`, so half of the runs begin at one.
  opening: List<Action> = if each(false, true) {
    [:start(1, 1), :run(1), :print(0, keyed), :run(1)]
  } else {
    []
  }

  ending: List<Action> = [
    :cancel,
    :print(0, []),
    :cancel,
    :print(1, [:dodge]),
    :cancel,
    :print(2, []),
  ]
  for action in opening + actions + ending {
    match action {
      :start(seconds, strips) => controller.compare(edit notebook, "start {seconds} 1 {strips}")
      :print(strip, adjustments) => {
        words =
          adjustments.map(step => if step is :burn(stops) { " burn {stops}" } else { " dodge 1" })
        controller.compare(edit notebook, "print {strip}{words.join("")}")
      }
      :run(turns) => for _ in 0..turns {
        event = match notebook.display {
          "wait" => "press"
          "interrupted" => "redo"
          else => "off"
        }

        controller.compare(edit notebook, event)
      }
      :drop => controller.compare(edit notebook, "drop")
      :cancel => controller.compare(edit notebook, "cancel")
      :reboot => controller.compare_reboot(edit notebook)
      :late(event, reboots) => {
        Notebook { boot, number, .. } = notebook
        for _ in 0..reboots { controller.compare_reboot(edit notebook) }
        controller.compare_report(edit notebook, boot, number, event.name)
      }
      :restart => controller = Journal.restart()
    }
  }
}
