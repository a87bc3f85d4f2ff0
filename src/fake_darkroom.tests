// A darkroom for tests: timers that follow README.md's rules and reboot at random, a printer at
// each, and a network that loses, copies and reorders datagrams. It notes each time that a lamp
// comes on. test_peers' scripted peers only speak TCP, so this uses just its schedule.
import random
import test_peers
import ./protocol { Reply }
import ./timers { Timers }

const tick_ms = 250
const max_run_ms = 3_600_000

// Every printer runs this sheet.
const start_key = "start 0.8 1/3 4"
pub const sheet_times = ["0.8", "1.0", "1.3", "1.6"]

pub data Lighting {
  sequence: Int,
  strip: Int,
  time: Text,
  key: Text,  // the key that the printer pressed for it, if any
  ran_full_time: Bool = false,
}

// All that a timer forgets when it reboots.
data Memory {
  latest_order: Int? = none,
  event: Text = "poll",  // what it repeats until a newer order comes
  lamp_off_at: Int? = none,
}

pub data Timer {
  name: Text,
  boot: Int = 1,
  memory: Memory = Memory {},
  paper: List<Lighting> = [],
  is_finished: Bool = false,
}

fn Timer.report(self) -> Text {
  "{@name} {@boot} {@memory.latest_order else 0} {@memory.event}"
}

fn number(word: Str) -> Int { word.to_int() else panic("{word} isn't a number") }

fn Timer.hear(edit self, line: Str, now: Int) {
  words = line.words().list()
  sequence = number(words[1])
  if words[2] == "later" { return }
  expect words[2] != "refused"
  if @memory.latest_order is some(latest) and sequence <= latest { return }

  key = if @memory.latest_order == sequence - 1 { copy @memory.event } else { "" }
  expect @memory.lamp_off_at is none
  @memory = Memory { latest_order: sequence }
  match words[2..] {
    ["expose", strip, _, time, boot] => if number(boot) == @boot {
      @paper.push(Lighting { sequence, strip: number(strip), time, key })
      @memory.lamp_off_at = now + 100 * number(time.replace(".", ""))
    }
    // The printer presses whichever key the display asks for.
    ["idle"] => @memory.event = start_key
    ["wait", _, _, _] => @memory.event = "press"
    ["interrupted", _, _, _] => @memory.event = "redo"
    ["finished"] => @is_finished = true
    else => panic("{line} isn't an order")
  }
}

fn Timer.run_lamp(edit self, now: Int) {
  if @memory.lamp_off_at is some(due) and due <= now {
    @memory.lamp_off_at = none
    @memory.event = "off"
    @paper[@paper.size - 1].ran_full_time = true
  }
}

type Happening = tick(timer: Size) | to_controller(Text) | to_timer(Text)

// Each is a chance in 100.
pub data Hazards {
  loss: Int = 0,
  copying: Int = 0,
  long_delay: Int = 0,
  reboot: Int = 0,
  restart: Int = 0,
}

pub type Darkroom {
  pub timers: List<Timer>,
  hazards: Hazards,
  rng: random.Rng,
  schedule: test_peers.Schedule<Happening>,
  now: Int = 0,
}

pub fn Darkroom.new(seed: u64, hazards: Hazards) -> Darkroom {
  timers = ["left", "middle", "right"].map(name => Timer { name })
  var schedule = test_peers.new_schedule<Happening>(0)
  for timer in 0..timers.size { schedule.push(0, :tick(timer)) }

  Darkroom { timers, hazards, rng: random.new(seed), schedule }
}

pub fn Darkroom.is_finished(self) -> Bool { @timers.all(timer => timer.is_finished) }

fn Darkroom.happens(edit self, percent: Int) -> Bool { @rng.below(100) < percent }

fn Darkroom.transmit(edit self, datagram: Happening) {
  copies = if @happens(@hazards.loss) { 0 } else if @happens(@hazards.copying) { 2 } else { 1 }
  for _ in 0..copies {
    delay = @rng.below(if @happens(@hazards.long_delay) { 5000 } else { 20 })
    @schedule.push(@now + delay, datagram)
  }
}

fn Darkroom.tick(edit self, index: Size) {
  if @happens(@hazards.reboot) {
    @timers[index].boot += 1
    @timers[index].memory = Memory {}
  }

  @timers[index].run_lamp(@now)
  @transmit(:to_controller(@timers[index].report()))
  @schedule.push(@now + tick_ms, :tick(index))
}

// It stops the controller when every sheet is finished, and at random for a restart.
pub Darkroom is Timers {
  fn next_report(edit self) -> Timers.next_report {
    while not @is_finished() and not @happens(@hazards.restart) {
      (now, happening) = @schedule.pop_soonest() else panic("the timers always tick")
      expect now < max_run_ms
      @now = now
      match happening {
        :tick(index) => @tick(index)
        :to_controller(line) => return :ok(protocol.parse(line) else panic("{line} isn't a report"))
        :to_timer(line) => for edit timer in @timers {
          if line.starts_with("{timer.name} ") { timer.hear(line, now) }
        }
      }
    }

    :stopped
  }

  fn reply(edit self, reply: Reply) -> Timers.reply {
    @transmit(:to_timer(protocol.format(reply)))
    :ok
  }
}
