// Answers the timers' reports, one at a time. A change is on disk before any timer hears of it.
import ./enlarger { Enlarger }
import ./journal { Journal }
import ./protocol { Answer, Message, Name, Reply }
import ./timers { Timers }

// An enlarger is never forgotten, because its sequence numbers mustn't start again.
const max_enlargers = 10_000

pub data Controller { enlargers: Map<Name, Enlarger> = Map() }

pub type SocketFailed {}

SocketFailed is Shown {
  fn text(self) -> LogLine { "the UDP socket failed" }
}

// Returns when the server is shutting down.
pub fn Controller.serve(edit self) {
  // A timer hears only what `answer` returned, and nothing else saves.
  claim before Timers.reply(reply) {
    last Controller.answer returned answered and answered == reply
  }

  claim never uses Journal except [Controller.answer]

  // Only what a timer reported is acted on.
  claim before Controller.answer(_, message) { last Timers.next_report returned :ok(message) }

  // Nothing changes or forgets an enlarger between one report and the next.
  claim before Controller.answer(current, _) {
    if Controller.answer called {
      last Controller.answer(answered, _) returned _ and answered == current
    } else {
      current == old self
    }
  }

  // Only a shutdown or a broken socket ends it, and never a report or a reply that's lost.
  claim if succeeds {
    last Timers.next_report returned :stopped | :canceled
  } else {
    last Timers.next_report returned :broken | :malformed
  }

  loop {
    match Timers.next_report() {
      :ok(message) => _ = Timers.reply(@answer(message))
      :timed_out => {}
      :stopped | :canceled => return
      :broken | :malformed => fail SocketFailed {}
    }
  }
}

fn Controller.answer(edit self, message: Message) -> Reply {
  // Only what the rules decide is saved, and only for the enlarger that reported.
  claim before Journal.save(name, saved) {
    name == message.name and (old self).enlarger(name).decide(message.report) == :become(saved)
  }

  // Compacting is given every enlarger, with the change that was just saved.
  claim before Journal.compact(kept) {
    last Journal.save returned true and every name: Name {
      if name == message.name {
        any Journal.save(_, saved) returned true { kept.get(name) == saved }
      } else {
        kept.get(name) == (old self).enlargers.get(name)
      }
    }
  }

  // A change is only put off if the journal fails, or there's no room for a new enlarger.
  spec is_change = (old self).enlarger(message.name).decide(message.report) is :become(_)
  claim if is_change and (old self).has_room_for(message.name) {
    Journal.is_sound returned false or Journal.save called
  }

  // What's in memory changes exactly when a save succeeds, and to what was saved.
  claim every Journal.save(name, saved) returned is_saved {
    if is_saved { @enlarger(name) == saved }
  }

  claim every name: Name {
    @enlarger(name) == (old self).enlarger(name)
      or (name == message.name and Journal.save returned true)
  }

  // The only order that's given is the standing one, with its own number.
  claim result.name == message.name
  claim if result.answer is :order(order) {
    order == @enlarger(message.name).order() and result.sequence == @enlarger(message.name).sequence
  }

  // No order is given while the journal is in doubt.
  claim if result.answer is :order(_) {
    Journal.is_sound returned true and not Journal.save returned false
  }

  // A timer is told to try later exactly when the journal fails.
  claim (result.answer is :later)
    == (Journal.is_sound returned false or Journal.save returned false)

  // Otherwise it's refused just when the rules say so, or there's no room, and nothing is saved.
  claim if result.answer is not :later {
    match (old self).enlarger(message.name).decide(message.report) {
      :stay => result.answer is :order(_)
      :refuse(reason) => result.answer == :refused(reason)
      :become(_) => if (old self).has_room_for(message.name) {
        result.answer is :order(_)
      } else {
        result.answer == :refused(:too_many_enlargers)
      }
    }
  }

  claim if result.answer is :refused(_) { Journal.save never called }

  // A timer tells a late refusal by its number, so that's the one that the report quoted.
  claim if result.answer is not :order(_) { result.sequence == message.report.sequence }

  // Every reply has its report's tag, so a timer can tell which key it answers.
  claim result.tag == message.tag

  if not Journal.is_sound() { return no_order(message, :later) }

  match @enlarger(message.name).decide(message.report) {
    :stay => {}
    :refuse(reason) => return no_order(message, :refused(reason))
    :become(next) => {
      if not @has_room_for(message.name) { return no_order(message, :refused(:too_many_enlargers)) }
      if not Journal.save(message.name, next) { return no_order(message, :later) }
      @enlargers[message.name] = next
      Journal.compact(@enlargers)
    }
  }

  current = @enlarger(message.name)
  Reply {
    name: message.name,
    sequence: current.sequence,
    answer: :order(current.order()),
    tag: message.tag,
  }
}

fn Controller.enlarger(self, name: Name) -> Enlarger {
  claim if @enlargers.get(name) is some(kept) {
    result == kept
  } else {
    result.sequence == 0 and result.phase is :idle and result.latest_test().is_empty()
  }

  @enlargers.get(name) else Enlarger()
}

fn Controller.has_room_for(self, name: Name) -> Bool {
  // A full controller still serves the enlargers that it has.
  claim result == (@enlargers.has(name) or @enlargers.size < 10_000)

  @enlargers.has(name) or @enlargers.size < max_enlargers
}

fn no_order(message: Message, answer: Answer) -> Reply {
  Reply { name: message.name, sequence: message.report.sequence, answer, tag: message.tag }
}
