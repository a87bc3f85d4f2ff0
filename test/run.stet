// Runs the built server on real sockets and a real disk, up to its largest sizes. It starts in an
// empty folder, with the program's path in PROGRAM and a free port in PORT.
import exec
import net
import settings
import tasks

const max_enlargers = 10_000

// The largest sheets all run on one enlarger, whose reports have the longest name, boot and tag.
// Each scene takes its standing order's number, and returns the number that it leaves.
const name: Text = "n".repeat(32)
const boot = u64.max_value()
const tag = u64.max_value()

fn start_server(port: net.Port) -> exec.Child {
  program = Env.get("PROGRAM") else panic("PROGRAM isn't set")
  command = exec.any_program(program, ["--listen", "127.0.0.1:{port}", "--data", "data"])
  :started(server) = exec.start(command, exec.Start { output: :pipe, error: :inherit })
    else panic("the server didn't start")
  if Exec.stream(server, :output)?.next() is none { panic("the server didn't start") }
  server
}

fn send(socket: net.Socket, report: Str) -> Text {
  if Udp.write(socket, report) is not :sent { panic("couldn't send {report}") }
  var reply = List<u8>()
  _ = tasks.limit_waits(30s, () => Udp.receive(socket, edit reply, 512))
  reply.utf8_lossy().trim_suffix("\n")
}

fn check(socket: net.Socket, report: Str, expected: Str) {
  reply = send(socket, report)
  if reply != expected { panic("{report} got {reply}") }
}

// This sheet has the most strips, and nearly the longest times and the costliest arithmetic.
fn run_largest_sheet(socket: net.Socket, standing: Int) -> Int {
  var order = send(socket, "{name} {boot} {standing} start 80000 1/1000 100")
  for strip in 0..100 {
    lit = standing + 2 * strip + 1
    time = (80_000.0 * F64(2).pow(F64(strip) / 1000.0)).to_fixed(1)
    if order != "{name} {lit} expose {strip} 100 {time} {boot}" { panic("got {order}") }
    order = send(socket, "{name} {boot} {lit} off")
    if strip < 99 { order = send(socket, "{name} {boot} {lit + 1} press") }
  }

  finished = standing + 2 * 100
  if order != "{name} {finished} finished" { panic("got {order}") }
  refusal = "{name} {finished} refused wrong-key #{tag}"
  check(socket, "{name} {boot} {finished} redo #{tag}", refusal)
  finished
}

// This print has the most steps, the longest report, and nearly the longest times and the costliest
// arithmetic. It's made from the largest sheet, whose first strip took 80,000 seconds.
fn run_largest_print(socket: net.Socket, standing: Int) -> Int {
  key = "print 0 minus 1/1000{" burn 1057/1000".repeat(12)}"
  total = (800_000.0 / F64(2).pow(0.001)).round()
  burn = (total * F64(2).pow(1.057)).round() - total
  var order = send(socket, "{name} {boot} {standing} {key} #{tag}".pad_end(512))
  for step in 0..13 {
    lit = standing + 2 * step + 1
    (tenths, kind) = if step == 0 { (total, "plain") } else { (burn, "burn") }
    exposure = "expose {step} 13 {(tenths / 10.0).to_fixed(1)} {boot} {kind}"
    if order != "{name} {lit} {exposure} #{tag}" { panic("got {order}") }
    order = send(socket, "{name} {boot} {lit} off")
    if step < 12 { order = send(socket, "{name} {boot} {lit + 1} press #{tag}") }
  }

  finished = standing + 2 * 13
  if order != "{name} {finished} finished" { panic("got {order}") }
  finished
}

// This print has the most steps that can be dropped, and each Drop is the longest report. It's made
// from the largest sheet too.
fn drop_every_burn(socket: net.Socket, standing: Int) -> Int {
  _ = send(socket, "{name} {boot} {standing} print 0{" burn 1".repeat(12)}")
  lit = standing + 1
  waiting = lit + 1
  check(socket, "{name} {boot} {lit} off", "{name} {waiting} wait 1 13 80000.0 burn")
  for dropped in 1..=12 {
    report = "{name} {boot} {waiting + dropped - 1} drop #{tag}".pad_end(512)
    order = if dropped < 12 { "wait 1 {13 - dropped} 80000.0 burn" } else { "finished" }
    for _ in 0..2 {
      check(socket, report, "{name} {waiting + dropped} {order} #{tag}")
    }
  }

  waiting + 12
}

// The timer reboots again and again while the longest sheet is interrupted, and each poll is the
// longest report. The `off` from before all of that still completes the strip.
fn renumber_largest_sheet(socket: net.Socket, standing: Int) -> Int {
  _ = send(socket, "{name} {boot} {standing} start 80000 1/1000 100")
  lit = standing + 1
  for reboots in 1..=1000 {
    report = "{name} {boot - u64(reboots)} {lit + reboots - 1} poll #{tag}".pad_end(512)
    check(socket, report, "{name} {lit + reboots} interrupted 0 100 80000.0 #{tag}")
  }

  waiting = lit + 1000 + 1
  check(socket, "{name} {boot} {lit} off", "{name} {waiting} wait 1 100 80055.5")
  waiting
}

fn main() {
  port = settings.port("PORT") else panic("PORT isn't set")
  killed = start_server(port)
  :ok(socket) = Udp.connect("127.0.0.1", port) else panic("there's no socket")
  var standing = run_largest_sheet(socket, 0)
  for n in 1..max_enlargers {
    check(socket, "e{n} 7 0 start 8 1/12 100", "e{n} 1 expose 0 100 8.0 7")
  }

  check(socket, "e1 7 1 off", "e1 2 wait 1 100 8.5")
  _ = exec.stop(killed, :kill, 10s)

  server = start_server(port)
  check(socket, "extra 7 0 start 8 1 2", "extra 0 refused too-many-enlargers")
  standing = run_largest_print(socket, standing)
  standing = drop_every_burn(socket, standing)
  _ = renumber_largest_sheet(socket, standing)
  check(socket, "e1 7 2 press", "e1 3 expose 1 100 8.5 7")
  for n in 2..max_enlargers { check(socket, "e{n} 7 1 poll", "e{n} 1 expose 0 100 8.0 7") }

  if exec.stop(server, :term, 10s) is not :exited(0) { panic("the server didn't stop cleanly") }
}
