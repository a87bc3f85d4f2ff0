import system { FakeDisk, FakeLog }
import ./enlarger { Report }
import ./strips { Increment, Plan }

with Fs, Disk, FileInfo, FileControl = FakeDisk.new(), Log = FakeLog.new()

fn started() -> Enlarger {
  plan = Plan { base: 80, increment: Increment { numerator: 1, denominator: 12 }, strips: 100 }
  :become(enlarger) = Enlarger().decide(Report { boot: 7, sequence: 0, event: :start(plan) })
    else panic("the sheet didn't start")
  enlarger
}

test "compacting keeps every enlarger, and drops the old records" {
  var enlargers = Map<Name, Enlarger>()
  var journal = open("data", edit enlargers)
  journal.log.set_checkpoint_size(1000)
  with Journal = edit journal {
    for name in ["left"] + List.filled(200, "right") {
      expect Journal.save(name, started())
      enlargers[name] = started()
      Journal.compact(enlargers)
    }
  }

  var records = 0
  wal.read("data", "enlargers", _ => {
    records += 1
    true
  })

  expect records < 10

  wal.ended(journal.log)
  var loaded = Map<Name, Enlarger>()
  _ = open("data", edit loaded)
  expect loaded.size == 2 and loaded == enlargers
}

test "a record that can't be read stops the server from starting" {
  var log = wal.open_blocking("data", "enlargers", _ => true)
  log.append("not a record")
  wal.ended(log)
  var enlargers = Map<Name, Enlarger>()
  expect open("data", edit enlargers) fails e and e.cause is :damaged
}
