// Makes a store, opens it under its lock, and adds files to it. layout.stet says what those are,
// and contents.stet loads them.
part store/queries, store/sealing

import io
import ./contents { Contents }
import ./journal { Entry, Review }
import ./layout { SegmentIndex, Series, Stored }
import ./odometer { Odometer }
import ./rates { Rate, TicksPerSecond }
import ./readings { Reading, check_ticks, merge, new_in }
import ./receipts { Receipt }
import ./sealed
import ./stamps { Stamp }

pub type Refusal = not_a_store | already_made(Rate) | no_dive(Stamp)

pub type Store {
  folder: io.Folder,
  lock: io.Lock?,  // A store has to hold this to be changed.
  pub readonly contents: Contents,
}

// Making the same store again succeeds, so that a run that was cut short can be repeated.
pub fn create(dir: Path, rate: Rate) {
  folder = io.Folder.open_or_create(dir)
  _lock = folder.lock()
  if layout.has_store(folder) {
    in_force = contents.rate_in_force(folder)
    if in_force != rate { fail Refusal.already_made(in_force) }
    folder.sync()
  } else {
    for series in Series.all { folder.make_folders(series.name) }
    sealed.save(folder, layout.logger_file, rate)
  }

  Receipt { segment_files: 0, fix_files: 0 }.save_if_missing(folder)
}

// Files never change, so a reader only needs the lock while it sees which there are.
pub fn Store.open(dir: Path) -> Store {
  folder = io.Folder.open_to_read(dir)
  _lock = folder.lock(shared: true)
  load(folder, none)
}

// Other commands wait until the store is dropped.
pub fn Store.open_to_change(dir: Path) -> Store {
  folder = io.Folder.open_to_edit(dir)
  lock = folder.lock()
  store = load(folder, lock)

  // A run that was killed may have left a file whose name isn't durable yet. This run mustn't build
  // on that file, or report it as stored, until it is.
  store.folder.sync_all(["", Series.segments.name, Series.fixes.name])
  store
}

// Ends a change, and lets other commands in. Even one that added nothing leaves a receipt for every
// file, since it may be repeating a change that was cut short.
pub fn Store.finish_change(take self) {
  require @lock is not none

  @contents.files.save_if_missing(@folder)
}

fn load(take folder: io.Folder, take lock: io.Lock?) -> Store {
  if not layout.has_store(folder) { fail Refusal.not_a_store }

  Store { contents: Contents.read(folder), folder, lock }
}

fn Store.ticks_per_second(self) -> TicksPerSecond { @contents.journal.rate.ticks_per_second }

// Adds whatever is new in an entry to the journal.
pub fn Store.record(edit self, entry: Entry) {
  require @lock is not none

  part = @contents.journal.new_part(entry) else return
  sealed.save(@folder, @next_file(:fixes), part)
  @contents.catch_up(@folder, :fixes)
}

fn Store.next_file(self, series: Series) -> Text {
  series.file(series.count_in(@contents.files) + 1)
}
