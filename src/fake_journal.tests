// A journal for tests, which is kept in memory and can fail at random.
import random
import ./controller { Controller }
import ./enlarger { Enlarger }
import ./journal { Journal }
import ./protocol { Name }

// A save that fails may leave its record behind, where a restart finds it unless it's cleared
// first.
pub data FakeJournal {
  rng: random.Rng = random.new(0),
  failure_percent: Int = 0,
  saved: Map<Name, Enlarger> = Map(),
  stray: (Name, Enlarger)? = none,
}

pub FakeJournal is Journal {
  fn save(edit self, name: Name, enlarger: Enlarger) -> Bool {
    if @rng.below(100) < @failure_percent {
      if @rng.below(2) == 0 { @stray = (name, enlarger) }
      return false
    }

    @saved[name] = enlarger
    true
  }

  fn is_sound(edit self) -> Bool {
    if @rng.below(2) == 0 { @stray = none }
    @stray is none
  }

  fn compact(self, enlargers: Map<Name, Enlarger>) { expect enlargers == @saved }
}

// Returns the controller that a restart would load.
pub fn FakeJournal.restart(edit self) -> Controller {
  if @stray.take() is some((name, enlarger)) { @saved[name] = enlarger }
  Controller { enlargers: @saved }
}
