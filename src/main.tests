// These tests run the real main on a simulated network, disk and clock.
import server/scenarios { checkpoint, send_sigterm, udp_connect_to, write_bytes }

with scenarios

fn with_server(scene: fn()) {
  scenarios.run(main, settings: ["--listen", "127.0.0.1:8090"], scene)
}

// Sends a datagram from the enlarger that it names, and returns the reply, or "" if none comes.
fn send(line: Str) -> Text {
  (name, _) = line.cut(' ')
  udp_connect_to(name, 8090)
  write_bytes(name, line, 1s).bytes().utf8_lossy().trim_suffix("\n")
}

test "a new timer is told to stay idle" {
  with_server(() => { expect send("left 7 0 poll\n") == "left 0 idle" })
}

test "a datagram that isn't a report gets no reply" {
  with_server(() => {
    expect send("left 0 idle") == ""
    expect send("left 7 0 poll{" ".repeat(600)}") == ""
    expect send("left 7 0 poll") == "left 0 idle"
  })
}

test "the server stops at once when it's told to" {
  with_server(() => {
    since = checkpoint()
    send_sigterm()
    expect since.exit_codes() == [0] and checkpoint().at - since.at < 1000
  })
}

test "a printer runs a test strip" {
  with_server(() => {
    expect send("left 7 0 start 8 1/3 3") == "left 1 expose 0 3 8.0 7"
    expect send("left 7 1 off") == "left 2 wait 1 3 10.1"
    expect send("left 7 2 poll") == "left 2 wait 1 3 10.1"
    expect send("left 7 2 press") == "left 3 expose 1 3 10.1 7"
    expect send("left 7 3 off") == "left 4 wait 2 3 12.7"
    expect send("left 7 4 press") == "left 5 expose 2 3 12.7 7"
    expect send("left 7 5 off") == "left 6 finished"
  })
}

test "a repeated report only gets the standing order again" {
  with_server(() => {
    reports = ["left 7 0 start 8 1 2", "left 7 1 off", "left 7 2 press", "left 7 3 off"]
    for index, report in reports {
      order = send(report)
      expect order.starts_with("left {index + 1} ")
      for earlier in reports[..index + 1] { expect send(earlier) == order }
    }
  })
}

test "a strip that a reboot interrupts waits for Redo or Cancel" {
  with_server(() => {
    _ = send("left 7 0 start 8 1/3 3")
    expect send("left 8 0 poll") == "left 1 expose 0 3 8.0 7"
    expect send("left 8 1 poll") == "left 2 interrupted 0 3 8.0"
    expect send("left 8 2 press") == "left 2 refused wrong-key"
    expect send("left 8 2 redo") == "left 3 expose 0 3 8.0 8"
    expect send("left 9 3 poll") == "left 4 interrupted 0 3 8.0"
    expect send("left 9 4 cancel") == "left 5 idle"
  })
}

test "a refusal says why, and changes nothing" {
  with_server(() => {
    expect send("left 7 0 start 8 0 3") == "left 0 refused bad-settings"
    expect send("left 7 0 start 8 1 100") == "left 0 refused bad-settings"
    expect send("left 7 0 press") == "left 0 refused wrong-key"
    expect send("left 7 5 start 8 1 3") == "left 5 refused unknown-sequence"
    expect send("left 7 0 poll") == "left 0 idle"
  })
}

test "enlargers that start at the same time each get their own sheet" {
  with_server(() => {
    orders = simulate(only: [], () => tasks.map_index(3, i => send("e{i} 7 0 start {i + 1} 1 2")))
    for i, order in orders { expect order == "e{i} 1 expose 0 2 {i + 1}.0 7" }

    expect send("e1 7 1 off") == "e1 2 wait 1 2 4.0"
    expect send("e2 7 1 poll") == "e2 1 expose 0 2 3.0 7"
  })
}
