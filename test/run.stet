// Runs the built server on real sockets. It starts in an empty folder, with the program's path in
// PROGRAM and a free port in PORT.
import exec
import net
import settings
import tasks

fn start_server(port: net.Port) -> exec.Child {
  program = Env.get("PROGRAM") else panic("PROGRAM isn't set")
  command = exec.any_program(program, ["--listen", "127.0.0.1:{port}", "--data", "data"])
  :started(server) = exec.start(command, exec.Start { output: :pipe, error: :inherit })
    else panic("the server didn't start")
  if Exec.stream(server, :output)?.next() is none { panic("the server didn't start") }
  server
}

fn check(socket: net.Socket, report: Str, expected: Str) {
  if Udp.write(socket, report) is not :sent { panic("couldn't send {report}") }
  var reply = List<u8>()
  _ = tasks.limit_waits(30s, () => Udp.receive(socket, edit reply, 512))
  if reply.utf8_lossy() != "{expected}\n" { panic("{report} got {reply.utf8_lossy()}") }
}

fn main() {
  port = settings.port("PORT") else panic("PORT isn't set")
  server = start_server(port)
  :ok(socket) = Udp.connect("127.0.0.1", port) else panic("there's no socket")
  check(socket, "left 7 0 poll", "left 0 idle")
  if exec.stop(server, :term, 10s) is not :exited(0) { panic("the server didn't stop cleanly") }
}
