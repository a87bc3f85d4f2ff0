// darkroom --listen HOST:PORT --data FOLDER
//
// Runs f-stop test strips and prints on a darkroom's enlarger timers. README.md has the protocol.
must only panic explicitly

import cli
import net
import serving
import tasks
import ./controller { Controller }
import ./journal { Journal }
import ./timers { Timers, UdpTimers }

data Options is cli.Cli {
  listen: net.Address,  // the UDP address that the timers report to
  data: cli.File,       // the folder that keeps each enlarger's progress
}

// NOTES.md lists the exit codes.
fn main() {
  Options { listen: address, data } = cli.read<Options>("darkroom")
  _serving = serving.begin()
  var controller = Controller {}
  var disk_journal = journal.open(data.path(), edit controller.enlargers)
  socket = net.listen_udp(address.host, address.port)
  port = LocalPort.of_socket(socket) else panic("an open UDP socket has a port")
  Console.line("listening on {address.line_with_port(port)}")
  tasks.cancel_when(
    () => {
      with Timers = UdpTimers(socket.id()), Journal = edit disk_journal { controller.serve() }
    },
    () => { _ = Signal.wait_for_term() },
  )
}
