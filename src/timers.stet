// The network between the controller and the timers. A timer always speaks first, and repeats
// itself until it's answered, so the controller keeps no addresses and resends nothing.
import net
import tasks
import ./protocol { Message, Reply }

const max_datagram_size = 512

pub port Timers {
  // Waits for a report from any timer. Returns :stopped when the server is shutting down.
  next_report() within forever -> ok(Message) | stopped | broken

  // Answers the latest report. Like any datagram, the reply may be lost.
  reply(reply: Reply) within 10s
}

pub type UdpTimers { socket: net.SocketId, latest_sender: net.Peer? = none }

pub fn UdpTimers.new(socket: net.SocketId) -> UdpTimers { UdpTimers { socket } }

pub UdpTimers is Timers {
  fn next_report(edit self) -> Timers.next_report {
    // Nothing that a timer sends or fails to hear ends the server. Only its own socket does, or a
    // shutdown.
    claim match result {
      :ok(_) => last Udp.receive returned :ok(_, _)
      :broken => last Udp.receive returned :closed | :malformed
      else => last Udp.receive returned :canceled
    }

    loop {
      var datagram = List<u8>()
      match Udp.receive(@socket, edit datagram, max_datagram_size) {
        :ok(_, sender) => {
          // Anything else gets no reply, or two servers could answer each other forever.
          message = protocol.parse(datagram) else continue
          @latest_sender = sender
          return :ok(message)
        }
        :refused | :timed_out => {}
        :canceled => return :stopped
        :closed | :malformed => return :broken
      }
    }
  }

  fn reply(self, reply: Reply) -> Timers.reply {
    sender = @latest_sender else panic("a reply follows a report")
    _ = Udp.reply(@socket, sender, protocol.format(reply))
    :ok
  }
}
