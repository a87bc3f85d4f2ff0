import io
import system { FakeDisk, FakeLog }
import ./enlarger { after_report }
import ./f_stops { stops }
import ./prints { Recipe }
import ./strips { Plan, StripCount }

with Fs, Disk, FileInfo, FileControl = FakeDisk.new(), Log = FakeLog.new()

fn started(strips: StripCount = 100) -> Enlarger {
  plan = Plan { base: 80, increment: stops(1, 12), strips }
  after_report(Enlarger(), 7, :start(plan))
}

const recipe = Recipe { strip: 0, correction: :as_tested, adjustments: [:burn(stops(1, 2))] }

fn load() -> Map<Name, Enlarger> {
  var enlargers = Map<Name, Enlarger>()
  _ = open("data", edit enlargers)
  enlargers
}

test "compacting keeps every enlarger, and drops the old records" {
  var enlargers = Map<Name, Enlarger>()
  var journal = open("data", edit enlargers)
  journal.log.set_checkpoint_size(1000)
  with Journal = edit journal {
    for name in ["left"] + List.filled(200, "right") {
      expect Journal.save(name, started())
      enlargers[name] = started()
      Journal.compact(enlargers)
    }
  }

  var records = 0
  wal.read("data", "enlargers", _ => {
    records += 1
    true
  })

  expect records < 10

  wal.ended(journal.log)
  loaded = load()
  expect loaded.size == 2 and loaded == enlargers
}

// Even one with no sheet has to be kept, or its sequence numbers would start again.
test "compacting keeps an enlarger in any phase" {
  interrupted = after_report(started(), 8, :poll)
  finished = after_report(started(strips: 1), 7, :lamp_off)
  printing = after_report(finished, 7, :print(recipe))
  waiting_for_burn = after_report(printing, 7, :lamp_off)
  kept = each(
    after_report(started(), 7, :cancel),
    after_report(started(), 7, :lamp_off),
    interrupted,
    after_report(interrupted, 9, :poll),
    finished,
    waiting_for_burn,
    after_report(printing, 7, :cancel),
    after_report(waiting_for_burn, 7, :drop),
  )

  var enlargers = Map<Name, Enlarger>()
  var journal = open("data", edit enlargers)
  journal.log.set_checkpoint_size(1000)
  for (name, enlarger) in [("left", kept)] + List.filled(20, ("right", started())) {
    expect journal.save(name, enlarger)
    enlargers[name] = enlarger
    journal.compact(enlargers)
  }

  wal.ended(journal.log)
  expect load().get("left") == kept
}

// The version before prints wrote this log. Each enlarger is named for how it was left.
const log_before_prints = embed "golden/before_prints/"

test "the latest test is found in a log from before there were prints, and outlasts compacting" {
  io.make_folders("data")
  for (name, contents) in log_before_prints { io.save("data/{name}", contents) }

  var enlargers = Map<Name, Enlarger>()
  var journal = open("data", edit enlargers)
  expect enlargers.get("finished")?.latest_test() == [80, 101]
  expect enlargers.get("cancelled")?.latest_test() == [200]
  expect enlargers.get("waiting")?.latest_test() == [50]
  expect enlargers.get("untested")?.latest_test() == []

  // These two finished a test, and then started a sheet that has no complete strip.
  expect enlargers.get("slipped")?.latest_test() == [30]
  expect enlargers.get("lit")?.latest_test() == [40]

  journal.log.set_checkpoint_size(1000)
  for _ in 0..20 {
    expect journal.save("right", started())
    enlargers["right"] = started()
    journal.compact(enlargers)
  }

  wal.ended(journal.log)
  expect load() == enlargers
}

test "a record that can't be read stops the server from starting" {
  var log = wal.open_blocking("data", "enlargers", _ => true)
  log.append("not a record")
  wal.ended(log)
  var enlargers = Map<Name, Enlarger>()
  expect open("data", edit enlargers) fails e and e.cause is :damaged
}

test "the journal is in doubt until a record that failed has been removed" {
  var enlargers = Map<Name, Enlarger>()
  var journal = open("data", edit enlargers)
  is_repaired = each(false, true)
  with Journal = edit journal {
    expect Journal.save("left", started())

    // The record is written, but it can't be synced, and then it can't be cut off either.
    Disk.failing_changes = [1] + List.filled(100, 0)
    expect not Journal.save("left", after_report(started(), 7, :lamp_off))
    expect not Journal.is_sound()
    if is_repaired {
      Disk.failing_changes = []
      expect Journal.is_sound()
    }
  }

  wal.ended(journal.log)
  Disk.failing_changes = []
  Disk.kill_process()
  expect load().get("left")?.completed == if is_repaired { 0 } else { 1 }
}

type Bench = left | right
type Countdown = Int where 0 <= it <= 6

type Step =
  | advance(Bench)
  | break_disk(after: Countdown, times: Countdown)
  | mend_disk
  | kill
  | cut_power(seed: u8)

type Steps = List<Step> where it.size <= 40

fn Enlarger.advanced(self) -> Enlarger {
  match @phase {
    :idle => started()
    :waiting => after_report(self, 7, :press)
    else => after_report(self, 7, :lamp_off)
  }
}

// This checks the promises of the Journal port, on which the controller's claims rest. The log is
// compacted every few saves, so the faults land there too.
test "a restart finds what was saved, and nothing more if the journal was sound" (steps: Steps) {
  var enlargers = Map<Name, Enlarger>()
  var journal = open("data", edit enlargers)
  journal.log.set_checkpoint_size(500)
  var stray: (Name, Enlarger)? = none
  for step in steps + [:cut_power(0)] {
    match step {
      :advance(bench) => if journal.is_sound() {
        stray = none
        next = (enlargers.get(bench.name) else Enlarger()).advanced()
        if journal.save(bench.name, next) {
          enlargers[bench.name] = next
          journal.compact(enlargers)
        } else if not journal.is_sound() {
          stray = (bench.name, next)
        }
      }
      :break_disk(after, times) => Disk.failing_changes = [after] + List.filled(times, 0)
      :mend_disk => Disk.failing_changes = []
      :kill | :cut_power(_) => {
        wal.ended(journal.log)
        if step is :cut_power(seed) { Disk.restart(seed) } else { Disk.kill_process() }
        Disk.failing_changes = []
        var loaded = Map<Name, Enlarger>()
        journal = open("data", edit loaded)
        journal.log.set_checkpoint_size(500)
        if stray.take() is some((name, next)) and loaded.get(name) == next {
          enlargers[name] = next
        }

        expect loaded == enlargers
      }
    }
  }
}
