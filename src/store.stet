// A store is a folder of sealed files. A command that changes it adds one file, and then a receipt.
//
//   logger        the clock's rate
//   segments/N    the segments that one command sealed
//   fixes/N       one entry of the journal
//   receipts/N    how many of those two kinds there were after a change
import bytes { Bytes }
import io
import ./dives { Dive, Finder }
import ./journal { Entry, Journal, Review }
import ./odometer { Odometer }
import ./rates { Rate }
import ./readings { Reading }
import ./receipts { Receipt }
import ./sealed
import ./segments { Segment }
import ./stamps { Stamp }

const logger_file = "logger"
const segment_series = "segments"
const fix_series = "fixes"

pub type Refusal =
  | not_a_store
  | already_made(Rate)
  | changes_reading(Stamp)
  | inside_segment(Stamp)
  | no_dive(Stamp)

// The head of a file in segments/. The segments' blocks follow it in the same order.
data SegmentIndex { segments: List<Segment> }

SegmentIndex is Bytes { is_saved = true }

// A segment, and where its block is.
pub data Stored { segment: Segment, file_number: Size, block_at: Size }

pub type Store {
  folder: io.Folder,
  lock: io.Lock?,  // A store has to hold this to be changed.
  segment_files: Size = 0,
  fix_files: Size = 0,
  pub readonly journal: Journal,
  pub readonly segments: List<Stored> = [],  // These are in the logger's order, and don't overlap.
}

// Making the same store again succeeds, so that a run that was cut short can be repeated.
pub fn create(dir: Path, rate: Rate) {
  folder = io.Folder.open_or_create(dir)
  _lock = folder.lock()
  if has_store(folder) {
    saved = sealed.read_head<Rate>(folder, logger_file).value
    if saved != rate { fail Refusal.already_made(saved) }
    folder.sync()
  } else {
    folder.make_folders(segment_series)
    folder.make_folders(fix_series)
    sealed.save(folder, logger_file, rate)
  }

  Receipt { segment_files: 0, fix_files: 0 }.save_if_missing(folder)
}

// A store that has lost its logger file is damaged. Making it again could give it another rate.
fn has_store(folder: io.Folder) -> Bool {
  folder.exists(logger_file)
    or has_files(folder, segment_series)
    or has_files(folder, fix_series)
    or receipts.newest(folder) is not none
}

fn has_files(folder: io.Folder, series: Str) -> Bool {
  folder.exists(series) and sealed.last_number(folder, series) > 0
}

// Files never change, so a reader only needs the lock while it sees which there are.
pub fn Store.open(dir: Path) -> Store {
  folder = io.Folder.open_to_read(dir)
  _lock = folder.lock(shared: true)
  load(folder, none)
}

// Other commands wait until the store is dropped.
pub fn Store.open_to_change(dir: Path) -> Store {
  folder = io.Folder.open_to_edit(dir)
  lock = folder.lock()
  store = load(folder, lock)

  // A run that was killed may have left a file whose name isn't durable yet. This run mustn't build
  // on that file, or report it as stored, until it is.
  store.folder.sync_all(["", segment_series, fix_series])
  store
}

// Ends a change, and lets other commands in. Even one that added nothing leaves a receipt for every
// file, since it may be repeating a change that was cut short.
pub fn Store.finish_change(take self) {
  require @lock is not none

  Receipt { segment_files: @segment_files, fix_files: @fix_files }.save_if_missing(@folder)
}

fn load(take folder: io.Folder, take lock: io.Lock?) -> Store {
  if not has_store(folder) { fail Refusal.not_a_store }

  rate = sealed.read_head<Rate>(folder, logger_file).value
  var store = Store { folder, lock, journal: Journal(rate) }
  store.load_segments()
  store.load_journal()
  if receipts.newest(store.folder) is some(receipt) {
    check_none_lost(segment_series, store.segment_files, receipt.segment_files)
    check_none_lost(fix_series, store.fix_files, receipt.fix_files)
  }

  store
}

fn check_none_lost(series: Str, found: Size, counted: Size) {
  if found < counted {
    fail sealed.damaged(sealed.name_in(series, found + 1), :missing)
  }
}

pub fn Store.check_receipts(self) { receipts.check_all(@folder) }

fn Store.load_segments(edit self) {
  last_number = sealed.last_number(@folder, segment_series)
  for file_number in @segment_files + 1..=last_number {
    head = sealed.read_head<SegmentIndex>(@folder, sealed.name_in(segment_series, file_number))
    var block_at = head.body_at
    for segment in head.value.segments {
      @segments.push(Stored { segment, file_number, block_at })
      block_at += segment.size
    }
  }

  @segment_files = last_number
  @segments.sort_by(stored => (stored.segment.first.power_on, stored.segment.first.tick))
  for index in 1..@segments.size {
    if not @segments[index - 1].segment.last.is_before(@segments[index].segment.first) {
      fail sealed.damaged(@segments[index].file(), :conflict)
    }
  }
}

fn Store.load_journal(edit self) {
  for file_number in @fix_files + 1..=sealed.last_number(@folder, fix_series) {
    name = sealed.name_in(fix_series, file_number)
    entry = sealed.read_head<Entry>(@folder, name).value
    @journal.apply(entry) catch _ { fail sealed.damaged(name, :conflict) }
    @fix_files = file_number
  }
}

pub fn Store.review(self) -> Review {
  @journal.review(Odometer(@segments.map(stored => stored.segment.last)))
}

// Adds whatever is new in an entry to the journal.
pub fn Store.record(edit self, entry: Entry) {
  require @lock is not none

  part = @journal.new_part(entry) else return
  sealed.save(@folder, sealed.name_in(fix_series, @fix_files + 1), part)
  @load_journal()
}

fn Stored.file(self) -> Text { sealed.name_in(segment_series, @file_number) }

// This needs only the segments' index, and reads no readings.
pub fn Store.dives(self) -> List<Dive> {
  var finder = Finder(@journal.rate.ticks_per_second)
  for Stored { segment, .. } in @segments {
    finder.add_segment(segment.first, segment.last, segment.dives)
  }

  finder.dives
}

pub fn Store.dive_at(self, stamp: Stamp) -> Dive {
  @dives().first_where(dive => dive.has(stamp)) else fail Refusal.no_dive(stamp)
}

pub fn Store.readings_in(self, stored: Stored) -> List<Reading> {
  block = sealed.read_block(@folder, stored.file(), stored.block_at, stored.segment.size)
  stored.segment.unpack(block) else fail sealed.damaged(stored.file(), :checksum)
}

// Seals the readings that the store doesn't have yet, and returns how many those were. A logger's
// downloads often overlap, so the rest are only compared. The readings have to be in order.
pub fn Store.seal(edit self, readings: [Reading]) -> Int {
  require @lock is not none

  var index = SegmentIndex { segments: [] }, body = List<u8>(), added = 0
  for run in readings.chunks_by(reading => (reading.stamp.power_on, @slot_of(reading.stamp))) {
    if @slot_of(run[0].stamp) is :inside(position) {
      check_already_sealed(run, @readings_in(@segments[position]))
      continue
    }

    for part in run.chunks(segments.max_readings) {
      (segment, block) = segments.pack(part, @journal.rate.ticks_per_second)
      index.segments.push(segment)
      body.append(block)
      added += part.size
    }
  }

  if added == 0 { return 0 }

  // This fails if the store would have too many ticks to be read again.
  ends = @segments.map(stored => stored.segment.last) + index.segments.map(segment => segment.last)
  _ = Odometer(ends.sorted_by(stamp => (stamp.power_on, stamp.tick)))

  sealed.save(@folder, sealed.name_in(segment_series, @segment_files + 1), index, body)
  @load_segments()
  added
}

// Where a stamp falls among the segments, by their positions.
type Slot = before(Size) | inside(Size)

fn Store.slot_of(self, stamp: Stamp) -> Slot {
  position = @segments.partition_point(stored => stored.segment.last.is_before(stamp))
  is_inside = @segments.get(position) is some(stored) and stored.segment.overlaps(stamp, stamp)
  if is_inside { :inside(position) } else { :before(position) }
}

fn check_already_sealed(readings: [Reading], saved: [Reading]) {
  for reading in readings {
    found = saved[saved.partition_point(other => other.stamp.is_before(reading.stamp))]
    if found.stamp != reading.stamp { fail Refusal.inside_segment(reading.stamp) }
    if found.depth != reading.depth { fail Refusal.changes_reading(reading.stamp) }
  }
}
