// darkroom --listen HOST:PORT
//
// Runs f-stop test strips on a darkroom's enlarger timers. README.md has the protocol.
import cli
import net
import serving
import tasks
import ./controller { Controller }
import ./timers { Timers, UdpTimers }

data Options is cli.Cli {
  listen: net.Address,  // the UDP address that the timers report to
}

// The exit code is 2 for a bad option, and 1 for any other failure.
fn main() {
  Options { listen: address } = cli.read<Options>("darkroom")
  _serving = serving.begin()
  var controller = Controller {}
  socket = net.listen_udp(address.host, address.port)
  port = LocalPort.of_socket(socket) else panic("an open UDP socket has a port")
  Console.line("listening on {address.line_with_port(port)}")
  tasks.cancel_when(
    () => {
      with Timers = UdpTimers(socket.id()) { controller.serve() }
    },
    () => { _ = Signal.wait_for_term() },
  )
}
