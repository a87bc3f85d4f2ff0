// Keeps the enlargers on disk. Each record holds all of one enlarger's state, so its latest record
// is all that a restart needs, unless it's from before there were prints (see `loaded_after`).
import bytes { Bytes }
import server/wal
import ./enlarger { Enlarger }
import ./protocol { Name }

pub port Journal {
  // Returns true once the record will survive a power failure. After false, it still might.
  save(name: Name, enlarger: Enlarger) keeps -> Bool

  // Returns whether a restart would find just what was loaded and has been saved since. If not, it
  // first tries to make that so.
  is_sound() keeps -> Bool

  // Replaces the records with `enlargers`, if they've grown enough for that to be worthwhile.
  compact(enlargers: Map<Name, Enlarger>) keeps
}

data Record is Bytes { name: Name, enlarger: Enlarger }

pub unique type DiskJournal { log: wal.BlockingLog }

// Opens or creates the journal in `folder`, and loads what it holds into `enlargers`.
pub fn open(folder: Path, edit enlargers: Map<Name, Enlarger>) -> DiskJournal {
  log = wal.open_blocking(folder, "enlargers", saved => {
    record = bytes.try_decode<Record>(saved) else return false
    previous = enlargers.get(record.name) else Enlarger()
    enlargers[record.name] = record.enlarger.loaded_after(previous)
    true
  })

  DiskJournal { log }
}

pub DiskJournal is Journal {
  fn save(edit self, name: Name, enlarger: Enlarger) -> Bool {
    claim result == (wal.BlockingLog.append returned _)
    claim before wal.BlockingLog.append(_, appended) {
      appended == bytes.encode(Record { name, enlarger })
    }

    @log.append(bytes.encode(Record { name, enlarger })) catch e {
      Log.line("couldn't save {name}: {e}")
      return false
    }

    true
  }

  fn is_sound(edit self) -> Bool {
    claim result == (last wal.BlockingLog.repair returned true)

    @log.repair()
  }

  fn compact(edit self, enlargers: Map<Name, Enlarger>) {
    @log.checkpoint_if_due(put => {
      for name, enlarger in enlargers { put(bytes.encode(Record { name, enlarger })) }
    })
  }
}
