// These tests run the real main on a simulated network, disk and clock.
import server/scenarios {
  DiskFault, becomes_true, checkpoint, day, kill, power_loss, read_file_bytes, run_command,
  send_sigterm, set_disk_fault, start, udp_connect_to, wait, write_bytes, write_file,
}

with scenarios

fn with_server(scene: fn()) {
  scenarios.run(main, settings: ["--listen", "127.0.0.1:8090", "--data", "data"], scene)
}

// Sends a datagram from the socket of that name. Returns the whole reply, or "" if none comes.
fn send_from(socket: Str, line: Str) -> Text {
  udp_connect_to(socket, 8090)
  write_bytes(socket, line, 1s).bytes().utf8_lossy()
}

// Sends a datagram from the enlarger that it names, and returns the reply without its newline.
fn send(line: Str) -> Text {
  (name, _) = line.cut(' ')
  send_from(name, line).trim_suffix("\n")
}

fn restart() {
  power_loss()
  start([])
}

// Restarts the server on a log that an earlier version wrote.
fn restart_on_log(files: [(Str, [u8])]) {
  send_sigterm()
  for (name, contents) in files { write_file("data/{name}", contents) }

  start([])
}

// These three sheets run in turn. Each is given as its reports, and the orders that they get.
const test_of_two_strips: List<(Text, Text)> = [
  ("left 7 0 start 8 1 2", "left 1 expose 0 2 8.0 7"),
  ("left 7 1 off", "left 2 wait 1 2 16.0"),
  ("left 7 2 press", "left 3 expose 1 2 16.0 7"),
  ("left 7 3 off", "left 4 finished"),
]

const print_with_a_dodge: List<(Text, Text)> = [
  ("left 7 4 print 1 dodge 2", "left 5 expose 0 2 4.0 7 plain"),
  ("left 7 5 off", "left 6 wait 1 2 12.0 dodge"),
  ("left 7 6 press", "left 7 expose 1 2 12.0 7 dodge"),
  ("left 7 7 off", "left 8 finished"),
]

const print_with_dropped_burns: List<(Text, Text)> = [
  ("left 7 8 print 0 burn 1 burn 2", "left 9 expose 0 3 8.0 7 plain"),
  ("left 7 9 off", "left 10 wait 1 3 8.0 burn"),
  ("left 7 10 drop", "left 11 wait 1 2 24.0 burn"),
  ("left 7 11 drop", "left 12 finished"),
]

const session = test_of_two_strips + print_with_a_dodge + print_with_dropped_burns

// Plays the session from its start, and leaves that order standing.
fn play_until(standing: Str) {
  for (report, order) in session {
    expect send(report) == order
    if order == standing { return }
  }

  panic("the session has no order {standing}")
}

// ## Datagrams

test "a new timer is told to stay idle" {
  with_server(() => { expect send("left 7 0 poll\n") == "left 0 idle" })
}

test "a datagram that isn't a report gets no reply" {
  with_server(() => {
    expect send("left 0 idle") == ""
    expect send("left 7 0 poll{" ".repeat(600)}") == ""
    expect send("left 7 0 poll") == "left 0 idle"
  })
}

test "a report may fill 512 bytes, and no more" {
  with_server(() => {
    expect send("left 7 0 poll".pad_end(512)) == "left 0 idle"
    expect send("left 7 0 poll".pad_end(513)) == ""
  })
}

test "every kind of reply ends with its own report's tag" {
  with_server(() => {
    expect send("left 7 0 poll #0") == "left 0 idle #0"
    expect send("left 7 0 redo #41") == "left 0 refused wrong-key #41"
    set_disk_fault(:full)
    expect send("left 7 0 start 8 1 2 #42") == "left 0 later #42"
    set_disk_fault(:ok)
    expect send("left 7 0 start 8 1 2 #42") == "left 1 expose 0 2 8.0 7 #42"
    expect send("left 7 0 redo #41") == "left 1 expose 0 2 8.0 7 #41"
    expect send("left 7 1 poll") == "left 1 expose 0 2 8.0 7"
  })
}

test "names that differ in case are different enlargers" {
  with_server(() => {
    _ = send("left 7 0 start 8 1 2")
    expect send("Left 7 0 poll") == "Left 0 idle"
  })
}

// ## Test sheets

test "a printer runs a test strip" {
  with_server(() => {
    expect send("left 7 0 start 8 1/3 3") == "left 1 expose 0 3 8.0 7"
    expect send("left 7 1 off") == "left 2 wait 1 3 10.1"
    expect send("left 7 2 poll") == "left 2 wait 1 3 10.1"
    expect send("left 7 2 press") == "left 3 expose 1 3 10.1 7"
    expect send("left 7 3 off") == "left 4 wait 2 3 12.7"
    expect send("left 7 4 press") == "left 5 expose 2 3 12.7 7"
    expect send("left 7 5 off") == "left 6 finished"
  })
}

test "a repeated report only gets the standing order again" {
  with_server(() => {
    reports = ["left 7 0 start 8 1 2", "left 7 1 off", "left 7 2 press", "left 7 3 off"]
    for index, report in reports {
      order = send(report)
      expect order.starts_with("left {index + 1} ")
      for earlier in reports[..index + 1] { expect send(earlier) == order }
    }
  })
}

test "a strip that a reboot interrupts waits for Redo or Cancel" {
  with_server(() => {
    _ = send("left 7 0 start 8 1/3 3")
    expect send("left 8 0 poll") == "left 1 expose 0 3 8.0 7"
    expect send("left 8 1 poll") == "left 2 interrupted 0 3 8.0"
    expect send("left 8 2 press") == "left 2 refused wrong-key"
    expect send("left 8 2 redo") == "left 3 expose 0 3 8.0 8"
    expect send("left 9 3 poll") == "left 4 interrupted 0 3 8.0"
    expect send("left 9 4 cancel") == "left 5 idle"
  })
}

test "a printer can give up a sheet between strips, and start another" {
  with_server(() => {
    _ = send("left 7 0 start 8 1/3 3")
    expect send("left 7 1 off") == "left 2 wait 1 3 10.1"
    expect send("left 7 2 start 5 1 2") == "left 2 refused wrong-key"
    expect send("left 7 2 cancel") == "left 3 idle"
    restart()
    expect send("left 7 2 press") == "left 3 idle"
    expect send("left 7 3 start 5 1 2") == "left 4 expose 0 2 5.0 7"
    expect send("left 7 2 cancel") == "left 4 expose 0 2 5.0 7"
  })
}

test "a refusal says why, and changes nothing" {
  with_server(() => {
    expect send("left 7 0 start 8 0 3") == "left 0 refused bad-settings"
    expect send("left 7 0 start 8 1 100") == "left 0 refused bad-settings"
    expect send("left 7 0 press") == "left 0 refused wrong-key"
    expect send("left 7 5 start 8 1 3") == "left 5 refused unknown-sequence"
    expect send("left 7 0 poll") == "left 0 idle"
  })
}

test "a sheet waits a year for its next strip, and for a timer at a new address" {
  with_server(() => {
    _ = send("left 7 0 start 8 1 2")
    _ = send("left 7 1 off")
    wait(day * 365)
    expect send_from("new address", "left 8 2 press") == "left 3 expose 1 2 16.0 8\n"
  })
}

// ## Prints and Drop

test "a printer makes prints from a test, through restarts, slips and refusals" {
  with_server(() => {
    // There's no test yet, and then one is under way.
    expect send("left 7 0 print 0") == "left 0 refused no-such-strip"
    expect send("left 7 0 start 8 1/3 3") == "left 1 expose 0 3 8.0 7"
    expect send("left 7 1 off") == "left 2 wait 1 3 10.1"
    expect send("left 7 2 print 0") == "left 2 refused wrong-key"
    expect send("left 7 2 press") == "left 3 expose 1 3 10.1 7"
    expect send("left 7 3 off") == "left 4 wait 2 3 12.7"
    expect send("left 7 4 press") == "left 5 expose 2 3 12.7 7"
    expect send("left 7 5 off") == "left 6 finished"

    // A straight print, and a late copy of its key.
    restart()
    expect send("left 7 6 print 1 #41") == "left 7 expose 0 1 10.1 7 plain #41"
    expect send("left 7 7 off") == "left 8 finished"
    expect send("left 7 6 print 1 #41") == "left 8 finished #41"

    // T is 14.3. The burn is 20.2 - 14.3, and the dodge is 14.3 - 11.3.
    expect send("left 7 8 print 2 plus 1/6 burn 1/2 dodge 1/3") == "left 9 expose 0 3 11.3 7 plain"
    expect send("left 7 9 off") == "left 10 wait 1 3 5.9 burn"
    expect send("left 7 10 press") == "left 11 expose 1 3 5.9 7 burn"

    // The timer has rebooted during that burn.
    restart()
    expect send("left 8 0 poll") == "left 11 expose 1 3 5.9 7 burn"
    expect send("left 8 11 poll") == "left 12 interrupted 1 3 5.9 burn"
    expect send("left 8 12 press") == "left 12 refused wrong-key"
    expect send("left 8 12 redo") == "left 13 expose 1 3 5.9 8 burn"
    expect send("left 8 13 off") == "left 14 wait 2 3 3.0 dodge"
    expect send("left 8 14 press") == "left 15 expose 2 3 3.0 8 dodge"
    expect send("left 8 15 off") == "left 16 finished"

    // Half of 10.1 is 5.05, which goes up.
    expect send("left 8 16 print 1 minus 1") == "left 17 expose 0 1 5.1 8 plain"
    expect send("left 8 17 cancel") == "left 18 idle"

    // No plain step, a burn of no time, one of over a day, `plus` out of place, and no strip 3.
    expect send("left 8 18 print 0 dodge 1 dodge 1") == "left 18 refused bad-settings"
    expect send("left 8 18 print 0 burn 1/1000") == "left 18 refused bad-settings"
    expect send("left 8 18 print 0 burn 14") == "left 18 refused bad-settings"
    expect send("left 8 18 print 3 burn 1/2 plus 1/6") == "left 18 refused bad-settings"
    expect send("left 8 18 print 3 dodge 1 dodge 1") == "left 18 refused no-such-strip"

    // A slip on Start loses nothing.
    expect send("left 8 18 start 20 1 4") == "left 19 expose 0 4 20.0 8"
    expect send("left 8 19 cancel") == "left 20 idle"
    restart()
    expect send("left 8 20 print 2") == "left 21 expose 0 1 12.7 8 plain"
    expect send("left 8 21 off") == "left 22 finished"

    // A test that's cancelled after one strip replaces the old one. The dodges are 5.9 and 10.0.
    expect send("left 8 22 start 20 1 4") == "left 23 expose 0 4 20.0 8"
    expect send("left 8 23 off") == "left 24 wait 1 4 40.0"
    expect send("left 8 24 cancel") == "left 25 idle"
    expect send("left 8 25 print 1") == "left 25 refused no-such-strip"
    expect send("left 8 25 print 0 dodge 1/2 dodge 1") == "left 26 expose 0 3 4.1 8 plain"
  })
}

test "Print's number is judged first, and during a sheet it's treated as Start is" {
  with_server(() => {
    key = each("print 0", "print 7", "print x", "start 8 1 2")
    _ = send("left 7 0 start 8 1 1")
    _ = send("left 7 1 off")
    expect send("left 7 3 {key}") == "left 3 refused unknown-sequence"
    expect send("left 7 1 {key}") == "left 2 finished"
    expect send("left 7 2 print 0 burn 1") == "left 3 expose 0 2 8.0 7 plain"
    expect send("left 7 3 {key}") == "left 3 refused wrong-key"
    expect send("left 8 3 {key} #5") == "left 4 interrupted 0 2 8.0 plain #5"
    expect send("left 8 4 {key}") == "left 4 refused wrong-key"
    expect send("left 7 3 off #6") == "left 5 wait 1 2 8.0 burn #6"
    expect send("left 8 5 {key}") == "left 5 refused wrong-key"
  })
}

test "a printer drops burns from prints, through copies, restarts and a reboot" {
  with_server(() => {
    // There's no sheet, and then a test sheet.
    expect send("right 5 0 drop") == "right 0 refused wrong-key"
    expect send("right 5 0 start 10 1 2") == "right 1 expose 0 2 10.0 5"
    expect send("right 5 1 off") == "right 2 wait 1 2 20.0"
    expect send("right 5 2 drop") == "right 2 refused wrong-key"
    expect send("right 5 2 press") == "right 3 expose 1 2 20.0 5"
    expect send("right 5 3 off") == "right 4 finished"

    // Not while the lamp is lit. Then the first burn goes, and a copy of that key does nothing.
    expect send("right 5 4 print 1 burn 1 burn 1/2 dodge 1/3 burn 1/3")
      == "right 5 expose 0 5 15.9 5 plain"
    expect send("right 5 5 drop") == "right 5 refused wrong-key"
    expect send("right 5 5 off") == "right 6 wait 1 5 20.0 burn"
    expect send("right 5 6 drop #9") == "right 7 wait 1 4 8.3 burn #9"
    expect send("right 5 6 drop #9") == "right 7 wait 1 4 8.3 burn #9"

    // The timer reboots during the next burn.
    restart()
    expect send("right 5 7 poll") == "right 7 wait 1 4 8.3 burn"
    expect send("right 5 7 press") == "right 8 expose 1 4 8.3 5 burn"
    expect send("right 6 8 drop") == "right 9 interrupted 1 4 8.3 burn"
    expect send("right 6 9 drop") == "right 9 refused wrong-key"
    expect send("right 6 9 redo") == "right 10 expose 1 4 8.3 6 burn"

    // Dropping the last step finishes the print.
    expect send("right 6 10 off") == "right 11 wait 2 4 4.1 dodge"
    expect send("right 6 11 press") == "right 12 expose 2 4 4.1 6 dodge"
    expect send("right 6 12 off") == "right 13 wait 3 4 5.2 burn"
    expect send("right 6 13 drop") == "right 14 finished"

    // After two in a row, the test is still there to print from.
    expect send("right 6 14 print 0 burn 1 burn 2") == "right 15 expose 0 3 10.0 6 plain"
    expect send("right 6 15 off") == "right 16 wait 1 3 10.0 burn"
    expect send("right 6 16 drop") == "right 17 wait 1 2 30.0 burn"
    expect send("right 6 17 drop") == "right 18 finished"
    restart()
    expect send("right 6 18 print 1") == "right 19 expose 0 1 20.0 6 plain"
  })
}

test "a dodge can't be dropped, so the print still gets its whole time" {
  with_server(() => {
    _ = send("left 7 0 start 8 1 1")
    _ = send("left 7 1 off")
    expect send("left 7 2 print 0 burn 1 dodge 2 burn 2") == "left 3 expose 0 4 2.0 7 plain"
    expect send("left 7 3 off") == "left 4 wait 1 4 8.0 burn"
    expect send("left 7 4 drop") == "left 5 wait 1 3 6.0 dodge"
    expect send("left 7 5 drop #3") == "left 5 refused wrong-key #3"
    expect send("left 7 5 press") == "left 6 expose 1 3 6.0 7 dodge"
    expect send("left 7 6 off") == "left 7 wait 2 3 24.0 burn"

    // A late copy of the refused key doesn't take the burn.
    expect send("left 7 5 drop #3") == "left 7 wait 2 3 24.0 burn #3"
  })
}

test "Drop's number is judged first, and it can't touch a burn that's lit or cancelled" {
  with_server(() => {
    _ = send("left 7 0 start 8 1 1")
    _ = send("left 7 1 off")
    _ = send("left 7 2 print 0 burn 1 burn 2")
    expect send("left 7 3 off") == "left 4 wait 1 3 8.0 burn"
    expect send("left 7 5 drop") == "left 5 refused unknown-sequence"
    expect send("left 7 3 drop") == "left 4 wait 1 3 8.0 burn"
    expect send("left 7 4 press") == "left 5 expose 1 3 8.0 7 burn"
    expect send("left 7 5 drop") == "left 5 refused wrong-key"
    expect send("left 7 5 cancel") == "left 6 idle"
    expect send("left 7 6 drop") == "left 6 refused wrong-key"
  })
}

// ## Withdrawn keys and late reports

test "a key that was withdrawn by switching off does nothing once the new boot has polled" {
  with_server(() => {
    key = each("drop", "cancel", "press")
    _ = send("left 7 0 start 8 1 1 #1")
    _ = send("left 7 1 off #1")
    _ = send("left 7 2 print 0 burn 1 burn 2 #2")
    expect send("left 7 3 off #2") == "left 4 wait 1 3 8.0 burn #2"

    // The network holds the key up while the timer is switched off and on.
    _ = send("left 8 0 poll #4")
    _ = send("left 8 4 poll #4")
    expect send("left 7 4 {key} #3") == "left 5 wait 1 3 8.0 burn #3"
  })
}

test "a withdrawn key still acts if it arrives before the new boot has polled that order" {
  with_server(() => {
    play_until("left 10 wait 1 3 8.0 burn")
    expect send("left 8 0 poll") == "left 10 wait 1 3 8.0 burn"
    expect send("left 8 10 redo") == "left 10 refused wrong-key"
    expect send("left 7 10 drop") == "left 11 wait 1 2 24.0 burn"
  })
}

test "a printer withdraws keys by switching off, through late reports and restarts" {
  with_server(() => {
    // The withdrawn Drop.
    expect send("mid 7 0 start 8 1 1 #1") == "mid 1 expose 0 1 8.0 7 #1"
    expect send("mid 7 1 off #1") == "mid 2 finished #1"
    expect send("mid 7 2 print 0 burn 1 burn 2 #2") == "mid 3 expose 0 3 8.0 7 plain #2"
    expect send("mid 7 3 off #2") == "mid 4 wait 1 3 8.0 burn #2"
    expect send("mid 7 4 poll #2") == "mid 4 wait 1 3 8.0 burn #2"
    expect send("mid 8 0 poll #4") == "mid 4 wait 1 3 8.0 burn #4"
    expect send("mid 8 4 poll #4") == "mid 5 wait 1 3 8.0 burn #4"
    restart()
    expect send("mid 7 4 drop #3") == "mid 5 wait 1 3 8.0 burn #3"
    expect send("mid 8 4 poll #4") == "mid 5 wait 1 3 8.0 burn #4"
    expect send("mid 8 5 poll #4") == "mid 5 wait 1 3 8.0 burn #4"

    // A withdrawn Cancel, where the later boot has the smaller number, and then a withdrawn press.
    expect send("mid 3 5 poll #6") == "mid 6 wait 1 3 8.0 burn #6"
    expect send("mid 8 5 cancel #5") == "mid 6 wait 1 3 8.0 burn #5"
    expect send("mid 8 5 poll #4") == "mid 6 wait 1 3 8.0 burn #4"
    expect send("mid 9 6 poll #8") == "mid 7 wait 1 3 8.0 burn #8"
    expect send("mid 3 6 press #7") == "mid 7 wait 1 3 8.0 burn #7"

    // A new boot's own keys work at once, and a refusal renumbers nothing.
    expect send("mid 10 7 redo") == "mid 7 refused wrong-key"
    expect send("mid 10 7 press") == "mid 8 expose 1 3 8.0 10 burn"

    // A withdrawn Redo. Only the `off` with the exposure's own number completes it.
    expect send("mid 11 8 poll") == "mid 9 interrupted 1 3 8.0 burn"
    expect send("mid 11 9 poll") == "mid 9 interrupted 1 3 8.0 burn"
    expect send("mid 12 9 poll") == "mid 10 interrupted 1 3 8.0 burn"
    expect send("mid 11 9 redo") == "mid 10 interrupted 1 3 8.0 burn"
    restart()
    expect send("mid 10 9 off") == "mid 10 interrupted 1 3 8.0 burn"
    expect send("mid 10 8 off") == "mid 11 wait 2 3 24.0 burn"

    // The old boot's `off` made that order. `finished` is never renumbered.
    expect send("mid 12 11 poll") == "mid 12 wait 2 3 24.0 burn"
    expect send("mid 12 12 drop") == "mid 13 finished"
    expect send("mid 13 13 poll") == "mid 13 finished"

    // A test sheet is kept too, and a stray `off` counts as a poll. `idle` is never renumbered.
    expect send("mid 13 13 start 10 1 2") == "mid 14 expose 0 2 10.0 13"
    expect send("mid 13 14 off") == "mid 15 wait 1 2 20.0"
    expect send("mid 14 15 off") == "mid 16 wait 1 2 20.0"
    expect send("mid 13 15 cancel") == "mid 16 wait 1 2 20.0"
    expect send("mid 14 16 cancel") == "mid 17 idle"
    expect send("mid 15 17 poll") == "mid 17 idle"
    expect send("mid 15 17 print 0") == "mid 18 expose 0 1 10.0 15 plain"
  })
}

test "a timer reboots again and again, through late reports, Redo, Drop and Cancel" {
  with_server(() => {
    // After several renumberings, a late `off` completes the last strip, which can be printed from.
    expect send("end 7 0 start 6 1/2 1") == "end 1 expose 0 1 6.0 7"
    expect send("end 8 1 poll") == "end 2 interrupted 0 1 6.0"
    expect send("end 9 2 poll") == "end 3 interrupted 0 1 6.0"
    expect send("end 10 3 off") == "end 4 interrupted 0 1 6.0"
    expect send("end 11 4 poll") == "end 5 interrupted 0 1 6.0"
    restart()
    expect send("end 7 3 off") == "end 5 interrupted 0 1 6.0"
    expect send("end 7 1 off") == "end 6 finished"
    expect send("end 11 6 print 0") == "end 7 expose 0 1 6.0 11 plain"
    expect send("end 11 7 off") == "end 8 finished"

    // A withdrawn Start begins a sheet for the old boot. It's interrupted, and the test is kept.
    expect send("end 12 8 poll #2") == "end 8 finished #2"
    expect send("end 11 8 start 20 1 2 #1") == "end 9 expose 0 2 20.0 11 #1"
    expect send("end 12 8 poll #2") == "end 9 expose 0 2 20.0 11 #2"
    expect send("end 12 9 poll #2") == "end 10 interrupted 0 2 20.0 #2"
    expect send("end 12 10 cancel #3") == "end 11 idle #3"
    expect send("end 12 11 print 0 #4") == "end 12 expose 0 1 6.0 12 plain #4"

    // Another boot's Cancel gives up an exposure at once, and its badly set Start tells of the
    // reboot. A late `off` after Cancel completes nothing.
    expect send("end 13 12 cancel") == "end 13 idle"
    expect send("end 12 12 off") == "end 13 idle"
    expect send("end 13 13 start 9 1 2") == "end 14 expose 0 2 9.0 13"
    expect send("end 14 14 start 0 1 2") == "end 15 interrupted 0 2 9.0"
    expect send("end 14 15 cancel") == "end 16 idle"
    expect send("end 13 14 off") == "end 16 idle"

    // T is 8.5, from the strip of 6 seconds. A renumbered dodge still can't be dropped. A new
    // boot's Drop makes the next order, so that boot's poll doesn't renumber it.
    expect send("end 14 16 print 0 plus 1/2 dodge 1/2 burn 1/3 dodge 1/4")
      == "end 17 expose 0 4 4.6 14 plain"
    expect send("end 14 17 off") == "end 18 wait 1 4 2.5 dodge"
    expect send("end 15 18 poll") == "end 19 wait 1 4 2.5 dodge"
    expect send("end 15 19 drop") == "end 19 refused wrong-key"
    expect send("end 15 19 press") == "end 20 expose 1 4 2.5 15 dodge"
    expect send("end 15 20 off") == "end 21 wait 2 4 2.2 burn"
    expect send("end 16 21 drop") == "end 22 wait 2 3 1.4 dodge"
    expect send("end 16 22 poll") == "end 22 wait 2 3 1.4 dodge"

    // After Redo, only the second exposure's late `off` completes the step.
    expect send("end 16 22 press") == "end 23 expose 2 3 1.4 16 dodge"
    expect send("end 17 23 poll") == "end 24 interrupted 2 3 1.4 dodge"
    expect send("end 17 24 redo") == "end 25 expose 2 3 1.4 17 dodge"
    expect send("end 18 25 poll") == "end 26 interrupted 2 3 1.4 dodge"
    expect send("end 19 26 poll") == "end 27 interrupted 2 3 1.4 dodge"
    expect send("end 16 23 off") == "end 27 interrupted 2 3 1.4 dodge"
    expect send("end 17 25 off") == "end 28 finished"
  })
}

// ## Reports that arrive together

test "enlargers that start at the same time each get their own sheet" {
  with_server(() => {
    orders = simulate(only: [], () => tasks.map_index(3, i => send("e{i} 7 0 start {i + 1} 1 2")))
    for i, order in orders { expect order == "e{i} 1 expose 0 2 {i + 1}.0 7" }

    expect send("e1 7 1 off") == "e1 2 wait 1 2 4.0"
    expect send("e2 7 1 poll") == "e2 1 expose 0 2 3.0 7"
  })
}

test "enlargers that print at the same time each print from their own test" {
  with_server(() => {
    for i in 0..2 {
      _ = send("e{i} 7 0 start {i + 1} 1 1")
      _ = send("e{i} 7 1 off")
    }

    expect simulate(only: [], () => tasks.map_index(2, i => send("e{i} 7 2 print 0")))
      == ["e0 3 expose 0 1 1.0 7 plain", "e1 3 expose 0 1 2.0 7 plain"]
    expect send("e2 7 0 print 0") == "e2 0 refused no-such-strip"
  })
}

test "copies of a Drop that arrive at the same time take out one step between them" {
  with_server(() => {
    play_until("left 10 wait 1 3 8.0 burn")
    orders =
      simulate(only: [], () => tasks.map_index(3, i => send_from("socket {i}", "left 7 10 drop")))
    for order in orders { expect order == "left 11 wait 1 2 24.0 burn\n" }
  })
}

test "polls that arrive at the same time renumber an order once between them" {
  with_server(() => {
    play_until("left 2 wait 1 2 16.0")
    orders = simulate(
      only: [],
      () => tasks.map_index(3, i => send_from("socket {i}", "left {8 + i} 2 poll")),
    )
    for order in orders { expect order == "left 3 wait 1 2 16.0\n" }
  })
}

// ## Restarts

test "a restart at any step gives the same order under the same number" {
  with_server(() => {
    stop = each("kill", "power", "sigterm")
    for (report, order) in session {
      expect send(report) == order
      match stop {
        "kill" => kill()
        "power" => power_loss()
        else => send_sigterm()
      }

      start([])
      expect send("left 7 0 poll") == order
      expect send(report) == order
    }
  })
}

test "a timer and the controller that lose power together resume at the strip that was lit" {
  with_server(() => {
    play_until("left 3 expose 1 2 16.0 7")
    restart()
    expect send("left 8 0 poll") == "left 3 expose 1 2 16.0 7"
    expect send("left 8 3 poll") == "left 4 interrupted 1 2 16.0"
    restart()
    expect send("left 8 4 redo") == "left 5 expose 1 2 16.0 8"
  })
}

test "whatever fails, an order that a timer has heard is never taken back" {
  with_server(() => {
    var heard = 0
    simulate(() => {
      for (report, order) in session {
        if send(report) != order { break }
        heard += 1
      }
    })

    // The timer repeats the report that went unanswered, and the session carries on from there.
    for (report, order) in session[heard..] { expect becomes_true(1m, () => send(report) == order) }

    // This asks from a new socket, since the network may have left a copy of a reply in the old
    // one.
    restart()
    expect send_from("new socket", "left 7 0 poll") == "left 12 finished\n"
  })
}

// ## A failing disk

test "a step that can't be saved is put off until the disk works" {
  with_server(() => {
    fault = each(DiskFault.full, :error)
    for sequence, (report, order) in session {
      set_disk_fault(fault)
      expect send(report) == "left {sequence} later"
      set_disk_fault(:ok)
      expect send(report) == order
    }

    restart()
    expect send("left 7 0 poll") == "left 12 finished"
  })
}

test "no order is given while a record that failed could still be replayed" {
  with_server(() => {
    _ = send("left 7 0 start 8 1 2")
    set_disk_fault(:error)
    expect send("left 7 1 off") == "left 1 later"
    expect send("left 8 0 poll") == "left 0 later"
    expect send("right 7 0 poll") == "right 0 later"
    set_disk_fault(:ok)
    expect send("left 8 0 poll") == "left 1 expose 0 2 8.0 7"
    if each(true, false) { kill() } else { power_loss() }
    start([])
    expect send("left 8 0 poll") == "left 1 expose 0 2 8.0 7"
  })
}

test "a new number is saved like any order, and a restart keeps the boot that made it" {
  with_server(() => {
    play_until("left 2 wait 1 2 16.0")
    set_disk_fault(each(DiskFault.full, :error))
    expect send("left 8 2 poll") == "left 2 later"
    set_disk_fault(:ok)
    expect send("left 8 2 poll") == "left 3 wait 1 2 16.0"
    restart()
    expect send("left 7 2 cancel") == "left 3 wait 1 2 16.0"
    expect send("left 8 3 poll") == "left 3 wait 1 2 16.0"
  })
}

test "a poll that gets later doesn't count as heard, so a withdrawn key can still act" {
  with_server(() => {
    play_until("left 2 wait 1 2 16.0")
    set_disk_fault(each(DiskFault.full, :error))
    expect send("left 8 2 poll") == "left 2 later"
    set_disk_fault(:ok)
    expect send("left 7 2 cancel") == "left 3 idle"
  })
}

// ## Data from earlier versions

// The version before Drop wrote this log, and stopped after the plain step of
// `print 0 burn 1 dodge 2`, from a strip of 8 seconds.
const log_before_drop = embed "golden/before_drop/"

test "a burn can be dropped from a print that the version before Drop began" {
  with_server(() => {
    restart_on_log(log_before_drop)
    expect send("left 7 0 poll") == "left 4 wait 1 3 8.0 burn"
    expect send("left 7 4 poll") == "left 5 wait 1 3 8.0 burn"
    expect send("left 7 5 drop") == "left 6 wait 1 2 6.0 dodge"
    restart()
    expect send("left 7 6 press") == "left 7 expose 1 2 6.0 7 dodge"
  })
}

// The version before renumbering wrote these logs. Boot 7 left one after the plain step of
// `print 0 burn 1 burn 2`. In the other, boot 8 interrupted 7's first exposure of `start 8 1 3`.
const log_left_waiting = embed "golden/before_renumbering/waiting/"
const log_left_interrupted = embed "golden/before_renumbering/interrupted/"

test "a wait from before renumbering was made by no boot, so the first poll renumbers it" {
  with_server(() => {
    restart_on_log(log_left_waiting)
    boot = each(7, 0)
    expect send("left {boot} 4 poll") == "left 5 wait 1 3 8.0 burn"
    expect send("left {boot} 5 poll") == "left 5 wait 1 3 8.0 burn"
  })
}

test "a late off completes a strip that was interrupted before there was renumbering" {
  with_server(() => {
    restart_on_log(log_left_interrupted)
    expect send("left 8 2 poll") == "left 3 interrupted 0 3 8.0"
    if each(false, true) { restart() }
    expect send("left 7 1 off") == "left 4 wait 1 3 16.0"
  })
}

// ## Starting and stopping

test "the server stops at once when it's told to" {
  with_server(() => {
    since = checkpoint()
    send_sigterm()
    expect since.exit_codes() == [0] and checkpoint().at - since.at < 1000
  })
}

test "a second server can't use the same data" {
  with_server(() => {
    expect run_command("--listen 127.0.0.1:8091 --data data").exit_code == 3
  })
}

test "a bad option, damaged data and a port that's taken each have their exit code" {
  with_server(() => {
    expect run_command("--listen nowhere --data other").exit_code == 2
    expect run_command("--listen 127.0.0.1:8090 --data other").exit_code == 1

    play_until("left 12 finished")
    send_sigterm()
    for path in ["data/enlargers.0", "data/enlargers.1"] {
      if read_file_bytes(path) is some(saved) { write_file(path, saved.map(byte => ~byte)) }
    }

    expect run_command("--listen 127.0.0.1:8090 --data data").exit_code == 4
  })
}

test "a broken socket ends the server with code 1" {
  with_server(() => {
    since = checkpoint()
    Udp.receive.answer_next(:closed)
    kill()
    start([])
    wait(1s)
    expect since.exit_codes().last() == 1 and since.was_logged("the UDP socket failed")
  })
}
