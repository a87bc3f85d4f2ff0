// Answers the timers' reports, one at a time.
import ./enlarger { Enlarger, Refusal }
import ./protocol { Message, Name, Reply }
import ./timers { Timers }

// An enlarger is never forgotten, because its sequence numbers mustn't start again.
const max_enlargers = 10_000

pub data Controller { enlargers: Map<Name, Enlarger> = Map() }

pub type SocketFailed {}

SocketFailed is Shown {
  fn text(self) -> LogLine { "the UDP socket failed" }
}

// Returns when the server is shutting down.
pub fn Controller.serve(edit self) {
  loop {
    match Timers.next_report() {
      :ok(message) => _ = Timers.reply(@answer(message))
      :timed_out => {}
      :stopped | :canceled => return
      :broken | :malformed => fail SocketFailed {}
    }
  }
}

fn Controller.answer(edit self, message: Message) -> Reply {
  match @enlarger(message.name).decide(message.report) {
    :stay => {}
    :refuse(reason) => return refusal(message, reason)
    :become(next) => {
      if not @has_room_for(message.name) { return refusal(message, :too_many_enlargers) }
      @enlargers[message.name] = next
    }
  }

  current = @enlarger(message.name)
  Reply { name: message.name, sequence: current.sequence, answer: :order(current.order()) }
}

fn Controller.enlarger(self, name: Name) -> Enlarger { @enlargers.get(name) else Enlarger() }

fn Controller.has_room_for(self, name: Name) -> Bool {
  @enlargers.has(name) or @enlargers.size < max_enlargers
}

fn refusal(message: Message, reason: Refusal) -> Reply {
  Reply { name: message.name, sequence: message.report.sequence, answer: :refused(reason) }
}
