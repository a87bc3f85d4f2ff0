// These tests run the real main on a simulated network, disk and clock.
import server/scenarios { checkpoint, send_sigterm, udp_connect_to, write_bytes }

with scenarios

fn with_server(scene: fn()) {
  scenarios.run(main, settings: ["--listen", "127.0.0.1:8090"], scene)
}

// Sends a datagram from the enlarger that it names, and returns the reply, or "" if none comes.
fn send(line: Str) -> Text {
  (name, _) = line.cut(' ')
  udp_connect_to(name, 8090)
  write_bytes(name, line, 1s).bytes().utf8_lossy().trim_suffix("\n")
}

test "a new timer is told to stay idle" {
  with_server(() => { expect send("left 7 0 poll\n") == "left 0 idle" })
}

test "a datagram that isn't a report gets no reply" {
  with_server(() => {
    expect send("left 0 idle") == ""
    expect send("left 7 0 poll{" ".repeat(600)}") == ""
    expect send("left 7 0 poll") == "left 0 idle"
  })
}

test "the server stops at once when it's told to" {
  with_server(() => {
    since = checkpoint()
    send_sigterm()
    expect since.exit_codes() == [0] and checkpoint().at - since.at < 1000
  })
}
