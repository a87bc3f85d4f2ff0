// Answers the timers' reports, one at a time.
import ./protocol { Reply }
import ./timers { Timers }

pub type SocketFailed {}

SocketFailed is Shown {
  fn text(self) -> LogLine { "the UDP socket failed" }
}

// Returns when the server is shutting down.
pub fn serve() {
  loop {
    match Timers.next_report() {
      :ok(report) => _ = Timers.reply(Reply { name: report.name })
      :timed_out => {}
      :stopped | :canceled => return
      :broken | :malformed => fail SocketFailed {}
    }
  }
}
