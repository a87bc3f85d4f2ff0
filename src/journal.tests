import system { FakeDisk, FakeLog }
import ./enlarger { Boot, Event, Report }
import ./strips { Increment, Plan, StripCount }

with Fs, Disk, FileInfo, FileControl = FakeDisk.new(), Log = FakeLog.new()

fn Enlarger.after(self, boot: Boot, event: Event) -> Enlarger {
  :become(next) = @decide(Report { boot, sequence: @sequence, event }) else panic("nothing changed")
  next
}

fn started(strips: StripCount = 100) -> Enlarger {
  plan = Plan { base: 80, increment: Increment { numerator: 1, denominator: 12 }, strips }
  Enlarger().after(7, :start(plan))
}

fn load() -> Map<Name, Enlarger> {
  var enlargers = Map<Name, Enlarger>()
  _ = open("data", edit enlargers)
  enlargers
}

test "compacting keeps every enlarger, and drops the old records" {
  var enlargers = Map<Name, Enlarger>()
  var journal = open("data", edit enlargers)
  journal.log.set_checkpoint_size(1000)
  with Journal = edit journal {
    for name in ["left"] + List.filled(200, "right") {
      expect Journal.save(name, started())
      enlargers[name] = started()
      Journal.compact(enlargers)
    }
  }

  var records = 0
  wal.read("data", "enlargers", _ => {
    records += 1
    true
  })

  expect records < 10

  wal.ended(journal.log)
  loaded = load()
  expect loaded.size == 2 and loaded == enlargers
}

test "a record that can't be read stops the server from starting" {
  var log = wal.open_blocking("data", "enlargers", _ => true)
  log.append("not a record")
  wal.ended(log)
  var enlargers = Map<Name, Enlarger>()
  expect open("data", edit enlargers) fails e and e.cause is :damaged
}

test "the journal is in doubt until a record that failed has been removed" {
  var enlargers = Map<Name, Enlarger>()
  var journal = open("data", edit enlargers)
  is_repaired = each(false, true)
  with Journal = edit journal {
    expect Journal.save("left", started())

    // The record is written, but it can't be synced, and then it can't be cut off either.
    Disk.failing_changes = [1] + List.filled(100, 0)
    expect not Journal.save("left", started().after(7, :lamp_off))
    expect not Journal.is_sound()
    if is_repaired {
      Disk.failing_changes = []
      expect Journal.is_sound()
    }
  }

  wal.ended(journal.log)
  Disk.failing_changes = []
  Disk.kill_process()
  expect load().get("left")?.completed == if is_repaired { 0 } else { 1 }
}
