// A darkroom for tests: timers that reboot at random, a printer at each, and a network that loses,
// copies and reorders datagrams. test_peers' scripted peers only speak TCP, so this uses just its
// schedule.
import random
import test_peers
import ./fake_timer { Timer }
import ./protocol { Reply }
import ./timers { Timers }

const tick_ms = 250
const max_run_ms = 3_600_000

pub data Sheet { start_key: Text, times: List<Text>, kinds: List<Text> = [] }

// Unless it's given others, every printer runs these in turn, and starts one again after
// cancelling it. Each has a different number of strips, by which a test can tell them apart.
pub const sheets = [
  Sheet { start_key: "start 0.8 1/3 4", times: ["0.8", "1.0", "1.3", "1.6"] },
  Sheet {
    start_key: "print 2 plus 1/3 burn 1/2 dodge 1/3",
    times: ["1.3", "0.7", "0.3"],
    kinds: ["plain", "burn", "dodge"],
  },
  Sheet { start_key: "print 3 minus 1", times: ["0.8"], kinds: ["plain"] },
  Sheet { start_key: "start 0.5 0.5 2", times: ["0.5", "0.7"] },
]

// Each is a chance in 100.
pub data Hazards {
  loss: Int = 0,
  copying: Int = 0,
  long_delay: Int = 0,
  reboot: Int = 0,
  restart: Int = 0,
  cancel: Int = 0,
  drop: Int = 0,
  pause: Int = 0,    // The printer presses nothing yet, so the timer polls.
  any_key: Int = 0,  // The printer presses a key without looking at the display.
  echo: Int = 0,     // A datagram from any time in the past arrives again.
}

pub data Printer {
  timer: Timer,
  to_run: List<Sheet>,
  finished_orders: Set<Int> = Set(),  // one for each sheet that the printer has seen finish
  newest_order: Int = 0,              // the highest number that the controller has sent
  order_at_boot: Int = 0,             // what that was when the timer last started
  outdated_orders: Set<Int> = Set(),  // Each was shown, though replaced before the timer started.
}

fn Printer.reboot_timer(edit self) {
  @timer.reboot()
  @order_at_boot = @newest_order
}

fn Printer.deliver(edit self, line: Str, now: Int) {
  @timer.hear(line, now)
  if @timer.memory.latest_order is some(shown) and shown < @order_at_boot {
    @outdated_orders.add(shown)
  }
}

// Returns the key that the printer presses now, if any.
fn Printer.choose_key(self, hazards: Hazards, edit rng: random.Rng) -> Text? {
  sheet = try @to_run.get(@finished_orders.size)

  // Once the lamp is out the printer only waits, so that Cancel can't hide a sheet that's stuck.
  if not @timer.is_lit() and @timer.paper.last() is some(latest) {
    if latest.boot == @timer.boot and latest.sequence == @timer.sequence() { return none }
  }

  if rng.below(100) < hazards.pause { return none }
  if rng.below(100) < hazards.cancel { return "cancel" }
  if rng.below(100) < hazards.drop { return "drop" }
  if rng.below(100) < hazards.any_key {
    return rng.choice(["press", "redo", "start 0 1 2", "print 9", sheet.start_key[..]])
  }

  match @timer.memory.display {
    "idle" | "finished" => sheet.start_key
    "wait" => "press"
    "interrupted" => "redo"
    else => none
  }
}

fn Printer.act(edit self, hazards: Hazards, edit rng: random.Rng) {
  if @timer.memory.display == "finished" { @finished_orders.add(@timer.sequence()) }
  if @choose_key(hazards, edit rng) is some(key) { @timer.press(key) }
}

type Happening = tick(printer: Size) | to_controller(Text) | to_timer(Text)

pub type Darkroom {
  pub printers: List<Printer>,
  hazards: Hazards,
  rng: random.Rng,
  schedule: test_peers.Schedule<Happening>,

  // What may be echoed. A datagram that was lost stays lost, or an echo could free a stuck sheet.
  carried: List<Happening> = [],
  now: Int = 0,
}

pub fn Darkroom.new(
  seed: u64,
  hazards: Hazards,
  uses_tags: Bool = true,
  to_run: [Sheet] = sheets,
) -> Darkroom {
  printers =
    ["left", "middle", "right"].map(name => Printer { timer: Timer { name, uses_tags }, to_run })
  var schedule = test_peers.new_schedule<Happening>(0)
  for printer in 0..printers.size { schedule.push(0, :tick(printer)) }

  Darkroom { printers, hazards, rng: random.new(seed), schedule }
}

pub fn Darkroom.is_finished(self) -> Bool {
  @printers.all(printer => printer.finished_orders.size == printer.to_run.size)
}

fn Darkroom.happens(edit self, percent: Int) -> Bool { @rng.below(100) < percent }

fn Darkroom.transmit(edit self, datagram: Happening) {
  if @happens(@hazards.loss) { return }

  copies = if @happens(@hazards.copying) { 2 } else { 1 }
  for _ in 0..copies {
    delay = @rng.below(if @happens(@hazards.long_delay) { 5000 } else { 20 })
    @schedule.push(@now + delay, datagram)
  }

  @carried.push_unique(datagram)
  if @happens(@hazards.echo) {
    @schedule.push(@now + @rng.below(tick_ms), @carried[@rng.below(@carried.size)])
  }
}

fn Darkroom.tick(edit self, index: Size) {
  if @happens(@hazards.reboot) { @printers[index].reboot_timer() }
  edit printer = @printers[index]
  printer.timer.run_lamp(@now)
  printer.act(@hazards, edit @rng)
  if printer.timer.report(@now) is some(report) { @transmit(:to_controller(report)) }
  @schedule.push(@now + tick_ms, :tick(index))
}

// It stops the controller when every sheet is finished, and at random for a restart.
pub Darkroom is Timers {
  fn next_report(edit self) -> Timers.next_report {
    while not @is_finished() and not @happens(@hazards.restart) {
      (now, happening) = @schedule.pop_soonest() else panic("the timers always tick")
      expect now < max_run_ms  // Otherwise a sheet is stuck.
      @now = now
      match happening {
        :tick(index) => @tick(index)
        :to_controller(line) => return :ok(protocol.parse(line) else panic("{line} isn't a report"))
        // Every timer hears each reply, as one may that has taken over another's address.
        :to_timer(line) => for edit printer in @printers { printer.deliver(line, now) }
      }
    }

    :stopped
  }

  fn reply(edit self, reply: Reply) -> Timers.reply {
    for edit printer in @printers {
      if printer.timer.name == reply.name and reply.answer is :order(_) {
        printer.newest_order = reply.sequence
      }
    }

    @transmit(:to_timer(protocol.format(reply)))
    :ok
  }
}
