// Gets the readings out of a store, whatever is lost or damaged. Each file is read by itself, so a
// segment that was replaced stands in for its replacement, and the other way round.
import io
import ./contents
import ./layout { Series, Stored }
import ./readings { Reading }
import ./receipts
import ./sealed { Damaged }
import ./store { Refusal }

// A reading, and the file of segments/ that holds it.
pub data Held { reading: Reading, file_number: Size }

pub fn Held.file(self) -> Text { Series.segments.file(@file_number) }

pub type Fault =
  | damaged(Damaged)
  | unreadable(io.Error)
  | disputed(List<Held>)  // Files give one stamp different depths, so one is from another store.

pub type Salvage {
  folder: io.Folder,
  segments: List<Stored>,  // These are in order of their first stamps, and may overlap.
  pub readonly faults: Set<Fault>,
}

// It only fails if there's no store to look in.
pub fn Salvage.open(dir: Path) -> Salvage {
  folder = io.Folder.open_to_read(dir)
  _lock = folder.lock(shared: true)
  var faults = Set<Fault>()
  if attempt(edit faults, () => layout.has_store(folder)) == false { fail Refusal.not_a_store }

  // The fault that stops the other commands is told first. It may be a conflict, which no file
  // shows by itself.
  _ = attempt(edit faults, () => contents.check_heads(folder))

  _ = attempt(edit faults, () => layout.read_rate(folder))
  var segment_files: Size = 0, fix_files: Size = 0
  for number in attempt(edit faults, () => receipts.numbers(folder)) else [] {
    receipt = attempt(edit faults, () => receipts.read(folder, number)) else continue
    segment_files = max(segment_files, receipt.segment_files)
    fix_files = max(fix_files, receipt.fix_files)
  }

  try_series(folder, :fixes, fix_files, edit faults, number => {
    _ = layout.read_entry(folder, number)
  })

  var segments = List<Stored>()
  try_series(folder, :segments, segment_files, edit faults, number => {
    segments.append(layout.read_index(folder, number).0)
  })

  segments.sort_by(stored => stored.segment.first.order())
  Salvage { folder, segments, faults }
}

// Tries each file that a series has or should have. A receipt shows that it had `counted` of them.
fn try_series(
  folder: io.Folder,
  series: Series,
  counted: Size,
  edit faults: Set<Fault>,
  read: fn(Size) fails Damaged | io.Error,
) {
  listed = Set.of(attempt(edit faults, () => sealed.numbers_in(folder, series.name)) else [])

  // A stray file can have any number, so only an intact one shows that there were others before it.
  var last = counted
  for number in listed {
    if number > 0 and attempt(edit faults, () => read(number)) is not none {
      last = max(last, number)
    }
  }

  for number in 1..=last {
    if not listed.has(number) { _ = attempt(edit faults, () => read(number)) }
  }
}

// Passes on each reading that passes its checksum, once and in the logger's order. Nothing says
// which depth of a disputed one is right, so that's only given as a fault.
pub fn Salvage.each_reading(edit self, handle: fn(Reading) fails io.Error) {
  var waiting = List<Held>()
  for index, stored in @segments {
    readings = attempt(edit @faults, () => stored.read(@folder)) else []
    waiting.append(readings.map(reading => Held { reading, file_number: stored.file_number }))
    waiting.sort_by(held => (held.reading.stamp.order(), held.reading.depth))
    waiting.dedup_by(held => held.reading)

    // No later segment has a reading before the next one's first.
    next = @segments.get(index + 1)?.segment.first
    ready = waiting.partition_point(
      held => next.map(first => held.reading.stamp.is_before(first)) else true
    )
    for versions in waiting[..ready].chunks_by(held => held.reading.stamp) {
      if versions is [only] {
        handle(only.reading)
      } else {
        _ = @faults.add(:disputed(copy versions))
      }
    }

    waiting.remove_range(0, ready)
  }
}

// Notes a failure to read, and goes on.
fn attempt<T>(edit faults: Set<Fault>, read: fn() -> T fails Damaged | io.Error) -> T? {
  some(read()) catch failure {
    _ = faults.add(match failure {
      Damaged(damage) => :damaged(damage)
      io.Error(e) => :unreadable(e)
    })

    none
  }
}
