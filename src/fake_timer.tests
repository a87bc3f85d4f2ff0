// A timer for tests, which does what README.md's five rules say and nothing more. It also notes
// each key that it takes and each time that its lamp comes on, for a test to judge.

const repeat_ms = 500

pub data KeyPress {
  boot: Int,
  sequence: Int,  // the order that it answers
  key: Text,
  display: Text,  // that order's first word
}

pub data Lighting {
  boot: Int,
  sequence: Int,
  strip: Int,
  strips: Int,
  time: Text,
  kind: Text?,  // Only a print's steps have one.
  ran_full_time: Bool = false,
}

// All that a timer forgets when it reboots.
pub data Memory {
  latest_order: Int? = none,
  display: Text = "",
  event: Text = "poll",
  lamp_off_at: Int? = none,
  next_report_at: Int = 0,
}

pub data Timer {
  name: Text,
  uses_tags: Bool = true,  // Without them, it keeps just the first four rules.
  boot: Int = 1,
  memory: Memory = Memory {},
  keys: List<KeyPress> = [],
  given_up: List<KeyPress> = [],  // It stopped repeating these, though no newer order had come.
  paper: List<Lighting> = [],
}

pub fn Timer.sequence(self) -> Int { @memory.latest_order else 0 }

pub fn Timer.is_lit(self) -> Bool { @memory.lamp_off_at is not none }

fn Timer.is_repeating_key(self) -> Bool { @memory.event is not "poll" | "off" }

pub fn Timer.reboot(edit self) {
  @boot += 1
  @memory = Memory {}
}

// How its reports end, and the replies that it heeds (rule 5). The sum goes up with each boot and
// each key.
fn Timer.ending(self) -> Text {
  if @uses_tags { " #{@boot + @keys.size}" } else { "" }
}

// Returns the report that's due, if there is one (rule 1).
pub fn Timer.report(edit self, now: Int) -> Text? {
  if now < @memory.next_report_at { return none }
  @memory.next_report_at = now + repeat_ms
  "{@name} {@boot} {@sequence()} {@memory.event}{@ending()}"
}

fn Timer.begin_repeating(edit self, event: Str) {
  @memory.event = event
  @memory.next_report_at = 0
}

// Rules 1 and 4 say when a key is taken.
pub fn Timer.press(edit self, key: Str) {
  if @memory.event != "poll" or (@is_lit() and key != "cancel") { return }
  @keys.push(KeyPress { boot: @boot, sequence: @sequence(), key, display: @memory.display })
  @memory.lamp_off_at = none
  @begin_repeating(key)
}

pub fn Timer.run_lamp(edit self, now: Int) {
  if @memory.lamp_off_at is some(due) and due <= now {
    @memory.lamp_off_at = none
    @paper[@paper.size - 1].ran_full_time = true
    @begin_repeating("off")
  }
}

fn number(word: Str) -> Int { word.to_int() else panic("{word} isn't a number") }

// Rules 2 and 5 say which replies are heeded.
pub fn Timer.hear(edit self, line: Str, now: Int) {
  reply = line.strip_suffix("{@ending()}\n") else return
  words = reply.words().list()
  if words[0] != @name { return }
  sequence = number(words[1])
  was_repeating_key = @is_repeating_key()
  quoted = @sequence()
  match words[2..] {
    ["later"] => {}
    ["refused", _] => if sequence == @sequence() { @memory.event = "poll" }
    else => if sequence > (@memory.latest_order else -1) { @obey(sequence, words[2..], now) }
  }

  if was_repeating_key and not @is_repeating_key() and @sequence() == quoted {
    @given_up.push(@keys[@keys.size - 1])
  }
}

fn Timer.obey(edit self, sequence: Int, order: [Str], now: Int) {
  // The rules don't say what to do with a new order while the lamp is lit, so none may come.
  expect not @is_lit()

  @memory = Memory { ..@memory, latest_order: sequence, display: order[0], event: "poll" }
  kind = order.last_items(1).first_where(word => word is "plain" | "dodge" | "burn")
  match if kind is none { order } else { order[..order.size - 1] } {
    ["expose", strip, strips, time, boot] => if number(boot) == @boot {
      @paper.push(Lighting {
        boot: @boot,
        sequence,
        strip: number(strip),
        strips: number(strips),
        time,
        kind,
      })

      @memory.lamp_off_at = now + 100 * number(time.replace(".", ""))
    }
    ["idle"] | ["finished"] | ["wait", _, _, _] | ["interrupted", _, _, _] => {}
    else => panic("{order} isn't an order")
  }
}
