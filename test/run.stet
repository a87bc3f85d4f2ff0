// Runs the built server on real sockets and a real disk, up to its largest sizes. It starts in an
// empty folder, with the program's path in PROGRAM and a free port in PORT.
import exec
import net
import settings
import tasks

const max_enlargers = 10_000

fn start_server(port: net.Port) -> exec.Child {
  program = Env.get("PROGRAM") else panic("PROGRAM isn't set")
  command = exec.any_program(program, ["--listen", "127.0.0.1:{port}", "--data", "data"])
  :started(server) = exec.start(command, exec.Start { output: :pipe, error: :inherit })
    else panic("the server didn't start")
  if Exec.stream(server, :output)?.next() is none { panic("the server didn't start") }
  server
}

fn send(socket: net.Socket, report: Str) -> Text {
  if Udp.write(socket, report) is not :sent { panic("couldn't send {report}") }
  var reply = List<u8>()
  _ = tasks.limit_waits(30s, () => Udp.receive(socket, edit reply, 512))
  reply.utf8_lossy().trim_suffix("\n")
}

fn check(socket: net.Socket, report: Str, expected: Str) {
  reply = send(socket, report)
  if reply != expected { panic("{report} got {reply}") }
}

// This sheet has the most strips, and nearly the longest times and the costliest arithmetic.
fn run_largest_sheet(socket: net.Socket) {
  name = "n".repeat(32)
  boot = u64.max_value()
  var order = send(socket, "{name} {boot} 0 start 80000 1/1000 100")
  for strip in 0..100 {
    time = (80_000.0 * F64(2).pow(F64(strip) / 1000.0)).to_fixed(1)
    if order != "{name} {2 * strip + 1} expose {strip} 100 {time} {boot}" { panic("got {order}") }
    order = send(socket, "{name} {boot} {2 * strip + 1} off")
    if strip < 99 { order = send(socket, "{name} {boot} {2 * strip + 2} press") }
  }

  if order != "{name} 200 finished" { panic("got {order}") }
  tag = u64.max_value()
  check(socket, "{name} {boot} 200 redo #{tag}", "{name} 200 refused wrong-key #{tag}")
}

// This print has the most steps, the longest report, and nearly the longest times and the costliest
// arithmetic. It follows that sheet, whose first strip took 80,000 seconds.
fn run_largest_print(socket: net.Socket) {
  name = "n".repeat(32)
  boot = u64.max_value()
  tag = u64.max_value()
  key = "print 0 minus 1/1000{" burn 1057/1000".repeat(12)}"
  total = (800_000.0 / F64(2).pow(0.001)).round()
  burn = (total * F64(2).pow(1.057)).round() - total
  var order = send(socket, "{name} {boot} 200 {key} #{tag}".pad_end(512))
  for step in 0..13 {
    (tenths, kind) = if step == 0 { (total, "plain") } else { (burn, "burn") }
    exposure = "expose {step} 13 {(tenths / 10.0).to_fixed(1)} {boot} {kind}"
    if order != "{name} {2 * step + 201} {exposure} #{tag}" { panic("got {order}") }
    order = send(socket, "{name} {boot} {2 * step + 201} off")
    if step < 12 {
      order = send(socket, "{name} {boot} {2 * step + 202} press #{tag}")
    }
  }

  if order != "{name} 226 finished" { panic("got {order}") }
}

// This print has the most steps that can be dropped, and each Drop is the longest report.
fn drop_every_burn(socket: net.Socket) {
  name = "n".repeat(32)
  boot = u64.max_value()
  tag = u64.max_value()
  _ = send(socket, "{name} {boot} 226 print 0{" burn 1".repeat(12)}")
  check(socket, "{name} {boot} 227 off", "{name} 228 wait 1 13 80000.0 burn")
  for dropped in 1..=12 {
    report = "{name} {boot} {227 + dropped} drop #{tag}".pad_end(512)
    order = if dropped < 12 { "wait 1 {13 - dropped} 80000.0 burn" } else { "finished" }
    for _ in 0..2 {
      check(socket, report, "{name} {228 + dropped} {order} #{tag}")
    }
  }
}

// The timer reboots again and again while the longest sheet is interrupted, and each poll is the
// longest report. The `off` from before all of that still completes the strip.
fn renumber_largest_sheet(socket: net.Socket) {
  name = "n".repeat(32)
  boot = u64.max_value()
  tag = u64.max_value()
  _ = send(socket, "{name} {boot} 240 start 80000 1/1000 100")
  for reboots in 1..=1000 {
    report = "{name} {boot - u64(reboots)} {240 + reboots} poll #{tag}".pad_end(512)
    check(socket, report, "{name} {241 + reboots} interrupted 0 100 80000.0 #{tag}")
  }

  check(socket, "{name} {boot} 241 off", "{name} 1242 wait 1 100 80055.5")
}

fn main() {
  port = settings.port("PORT") else panic("PORT isn't set")
  killed = start_server(port)
  :ok(socket) = Udp.connect("127.0.0.1", port) else panic("there's no socket")
  run_largest_sheet(socket)
  for n in 1..max_enlargers {
    check(socket, "e{n} 7 0 start 8 1/12 100", "e{n} 1 expose 0 100 8.0 7")
  }

  check(socket, "e1 7 1 off", "e1 2 wait 1 100 8.5")
  _ = exec.stop(killed, :kill, 10s)

  server = start_server(port)
  check(socket, "extra 7 0 start 8 1 2", "extra 0 refused too-many-enlargers")
  run_largest_print(socket)
  drop_every_burn(socket)
  renumber_largest_sheet(socket)
  check(socket, "e1 7 2 press", "e1 3 expose 1 100 8.5 7")
  for n in 2..max_enlargers { check(socket, "e{n} 7 1 poll", "e{n} 1 expose 0 100 8.0 7") }

  if exec.stop(server, :term, 10s) is not :exited(0) { panic("the server didn't stop cleanly") }
}
