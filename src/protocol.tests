import ./f_stops { stops }

fn event_of(text: Str) -> Event? { parse("left 7 3 {text}")?.report.event }

fn plan(base: Tenths, numerator: Int, denominator: Int, count: StripCount) -> Plan {
  Plan { base, increment: stops(numerator, denominator), strips: count }
}

test "a report names its enlarger, its boot and the order that it answers" {
  report = Report { boot: u64.max_value(), sequence: 3, event: :lamp_off }
  expect parse("Left_2-a 18446744073709551615 3 off\r\n")
    == Message { name: "Left_2-a", report, tag: none }
}

test "a tag may end any report, and changes nothing else in it" (tag: Tag) {
  line = "left 7 3 {each("poll", "off", "start 8 1/3 5", "start", "print 1 burn 1", "print", "press", "redo", "drop", "cancel")}"
  plain = parse(line) else panic("{line} isn't a report")
  expect plain.tag is none
  expect parse("{line} #{tag}\n") == Message { ..plain, tag }
}

test "a tag is one number under 2^64, and comes after the event" {
  ending = each("#", "#x", "#-1", "#18446744073709551616", "#1 #2", "1")
  expect parse("left 7 3 press {ending}") is none
  expect parse(each("#1", "left 7 #1", "left 7 3 #1", "left 7 3 #1 press")) is none
}

test "an increment is a fraction or a decimal" {
  expect event_of("start 8 1/3 5") == :start(plan(80, 1, 3, 5))
  expect event_of("start 0.1 0.125 100") == :start(plan(1, 125, 1000, 100))
  expect event_of("start 86400.0 20 1") == :start(plan(864_000, 20_000, 1000, 1))
}

test "an increment may have a denominator of 1,000, and be 20 stops" {
  expect event_of("start 8 1/1000 5") == :start(plan(80, 1, 1000, 5))
  expect event_of("start 8 60/3 1") == :start(plan(80, 60, 3, 1))
  expect event_of("start 8 {each("61/3", "20.001")} 1") == :start(none)
}

test "settings that are out of range are never rounded or guessed at" {
  base = each("0", "-8", "8.25", "86400.1", "99999999999999999999", "long")
  expect event_of("start {base} 1/3 5") == :start(none)
}

test "an increment has to make strips longer" {
  increment = each("0", "0/3", "-1/3", "-0.5", "1/0", "1/1001", "0.3333", "21", "1/3/3", "/")
  expect event_of("start 8 {increment} 5") == :start(none)
}

test "a start has 1 to 100 strips, and nothing more" {
  expect event_of("start 8 1/3 {each("0", "101", "", "5 5")}") == :start(none)
}

test "a print names a strip, and then any correction, and then dodges and burns in any order" {
  straight = Recipe { strip: 99, correction: :as_tested, adjustments: [] }
  expect event_of("print 99") == :print(straight)
  expect event_of("print 99 plus 1/6")
    == :print(Recipe { ..straight, correction: :plus(stops(1, 6)) })
  expect event_of("print 0 minus 0.25 burn 20 dodge 1/1000 burn 1/2") == :print(Recipe {
    strip: 0,
    correction: :minus(stops(250, 1000)),
    adjustments: [:burn(stops(20_000, 1000)), :dodge(stops(1, 1000)), :burn(stops(1, 2))],
  })
}

test "a print has up to 12 dodges and burns in all" {
  twelve = "print 0{each("", " plus 1")}{" dodge 1/12 burn 1".repeat(6)}"
  expect event_of(twelve) is :print(some(recipe)) and recipe.adjustments.size == 12
  expect event_of("{twelve} {each("dodge", "burn")} 1") == :print(none)
}

test "a print's strip is a whole number from 0 to 99" {
  expect event_of("print {each("", "100", "-1", "+1", "1.0", "x", "99999999999999999999")}")
    == :print(none)
}

test "a print's stops have an increment's limits" {
  amount = each("", "0", "0/3", "-1", "1/0", "1/1001", "0.3333", "20.001", "61/3", "x")
  expect event_of("print 0 {each("plus", "minus", "dodge", "burn")} {amount}") == :print(none)
}

test "a print in any other form has bad settings" {
  rest = each("1", "plus 1 plus 1", "plus 1 minus 1", "burn 1 plus 1", "burn 1 1", "Burn 1", "#x")
  expect event_of("print 0 {rest}") == :print(none)
}

test "Drop has no words after it" {
  expect event_of("drop") == :drop
  expect event_of("drop {each("1", "burn", "1 #9")}") is none
}

test "anything else isn't a report" {
  line = each("", "left 7 3", "left 7 3 press hard", "left 7 -3 off", "left x 3 off", "l/ 7 3 off")
  expect parse(line) is none
  expect parse("{"a".repeat(33)} 7 3 off") is none
  expect parse([0xff, ' ', '7', ' ', '3', ' ', 'o', 'f', 'f']) is none
}

test "a reply is never taken for a report" (sequence: Size, answer: Answer, tag: Tag?) {
  expect parse(format(Reply { name: "7", sequence, answer, tag })) is none
}

// A slip here would light the lamp for a time other than the one that was proved.
test "a time keeps its tenths on the way in and on the way out" (time: Tenths, boot: u64) {
  seconds = "{time / 10}.{time % 10}"
  expect event_of("start {seconds} 1/3 5") == :start(plan(time, 1, 3, 5))

  order = Order.expose(Strip { number: 2, of: 5, time }, boot)
  expect format(Reply { name: "left", sequence: 3, answer: :order(order), tag: none })
    == "left 3 expose 2 5 {seconds} {boot}\n"
}
