// The text of the datagrams. Each holds one line of words, which README.md describes.
import ./enlarger { Event, Order, Refusal, Report, Strip }
import ./f_stops { Stops, Tenths }
import ./prints { Adjustment, Adjustments, Correction, Recipe }
import ./strips { Plan, StripCount, StripNumber }

const max_name_size = 32

// An enlarger's name, which is set on its timer.
pub type Name = Text where 1 <= it.size <= max_name_size and it.bytes.all(c => is_name_byte(c))

fn is_name_byte(c: u8) -> Bool { c is 'a'..='z' | 'A'..='Z' | '0'..='9' | '-' | '_' }

// A number that a timer adds to its reports and gets back, to tell their replies from late ones.
pub type Tag = u64

pub data Message { name: Name, report: Report, tag: Tag? }

// `later` says that the disk is failing, so the timer should go on repeating its report.
pub type Answer = order(Order) | refused(Refusal) | later

// `sequence` is the order's number. For any other answer, it's the number that the report quoted.
pub data Reply { name: Name, sequence: Size, answer: Answer, tag: Tag? }

type Seconds = Decimal(1)
type DecimalStops = Decimal(3)

// Returns none if the datagram isn't a timer's report.
pub fn parse(datagram: [u8]) -> Message? {
  var words = (try datagram.utf8()).words().list()
  tag = parse_tag(try words.last())
  if tag is not none { _ = words.pop() }
  [name, boot, sequence, ..] = words else return none
  report = Report {
    boot: try boot.to_u64(),
    sequence: try Size.of(try sequence.parse_digits(10)),
    event: try parse_event(words[3..]),
  }

  Message { name: try Name.of(name), report, tag }
}

fn parse_tag(word: Str) -> Tag? { (try word.strip_prefix("#")).to_u64() }

fn parse_event(words: [Str]) -> Event? {
  match words {
    ["poll"] => :poll
    ["off"] => :lamp_off
    ["start", ..] => :start(parse_plan(words[1..]))
    ["print", ..] => :print(parse_recipe(words[1..]))
    ["press"] => :press
    ["redo"] => :redo
    ["drop"] => :drop
    ["cancel"] => :cancel
    else => none
  }
}

fn parse_plan(words: [Str]) -> Plan? {
  [base, increment, count] = words else return none
  Plan {
    base: try Tenths.of((try Seconds.read(base)).units),
    increment: try parse_stops(increment),
    strips: try StripCount.of(try count.parse_digits(10)),
  }
}

fn parse_recipe(words: [Str]) -> Recipe? {
  [strip, ..] = words else return none
  correction: Correction = match words[1..] {
    ["plus", stops, ..] => :plus(try parse_stops(stops))
    ["minus", stops, ..] => :minus(try parse_stops(stops))
    else => :as_tested
  }

  rest = if correction is :as_tested { words[1..] } else { words[3..] }
  var adjustments = List<Adjustment>()
  for pair in rest.chunks(2) { adjustments.push(try parse_adjustment(pair)) }

  Recipe {
    strip: try StripNumber.of(try strip.parse_digits(10)),
    correction,
    adjustments: try Adjustments.of(adjustments),
  }
}

fn parse_adjustment(words: [Str]) -> Adjustment? {
  match words {
    ["dodge", stops] => :dodge(try parse_stops(stops))
    ["burn", stops] => :burn(try parse_stops(stops))
    else => none
  }
}

// Reads a fraction such as 1/3, or a decimal such as 0.25.
fn parse_stops(word: Str) -> Stops? {
  (above, below) = word.cut('/')
  denominator = below else return Stops.of_fraction((try DecimalStops.read(word)).units, 1000)
  Stops.of_fraction(try above.parse_digits(10), try denominator.parse_digits(10))
}

pub fn format(reply: Reply) -> Text {
  answer = match reply.answer {
    :order(:idle) => "idle"
    :order(:expose(strip, boot)) => "expose {format_strip(strip)} {boot}{format_kind(strip)}"
    :order(:wait(strip)) => "wait {format_strip(strip)}{format_kind(strip)}"
    :order(:interrupted(strip)) => "interrupted {format_strip(strip)}{format_kind(strip)}"
    :order(:finished) => "finished"
    :refused(refusal) => "refused {refusal.word}"
    :later => "later"
  }

  ending = if reply.tag is some(tag) { " #{tag}" } else { "" }
  "{reply.name} {reply.sequence} {answer}{ending}\n"
}

fn format_strip(strip: Strip) -> Text { "{strip.number} {strip.of} {Seconds.units(strip.time)}" }

fn format_kind(strip: Strip) -> Text {
  if strip.kind is some(kind) { " {kind.name}" } else { "" }
}
