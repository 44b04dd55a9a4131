// Makes, opens, queries and changes a store. layout.stet says what its files are.
import bytes { Anywhere, Bytes }
import io
import ./contents { Contents }
import ./counting { Counting }
import ./dives { Dive, Finder }
import ./journal { Entry, Review }
import ./layout { SegmentIndex, Series, Stored }
import ./odometer { Odometer }
import ./rates { Rate }
import ./readings { Reading, check_ticks, merge, new_in }
import ./receipts { Receipt }
import ./sealed
import ./search { Period, PlacedDive }
import ./segments
import ./shallows
import ./stamps { Stamp }
import ./surface { DiveWithInterval }
import ./timeline { Timeline }

pub type Refusal = not_a_store | already_made(Rate) | no_dive(Stamp)

pub type Store {
  folder: io.Folder,
  lock: io.Lock?,  // A store has to hold this to be changed.
  pub readonly contents: Contents,
}

// Making the same store again succeeds, so that a run that was cut short can be repeated.
pub fn create(dir: Path, rate: Rate) {
  folder = io.Folder.open_or_create(dir)
  _lock = folder.lock()
  if layout.has_store(folder) {
    in_force = contents.rate_in_force(folder)
    if in_force != rate { fail Refusal.already_made(in_force) }
    folder.sync()
  } else {
    for series in Series.all { folder.make_folders(series.name) }
    sealed.save(folder, layout.logger_file, rate)
  }

  Receipt { segment_files: 0, fix_files: 0 }.save_if_missing(folder)
}

// Files never change, so a reader only needs the lock while it sees which there are.
pub fn Store.open(dir: Path) -> Store {
  folder = io.Folder.open_to_read(dir)
  _lock = folder.lock(shared: true)
  load(folder, none)
}

// Other commands wait until the store is dropped.
pub fn Store.open_to_change(dir: Path) -> Store {
  folder = io.Folder.open_to_edit(dir)
  lock = folder.lock()
  store = load(folder, lock)

  // A run that was killed may have left a file whose name isn't durable yet. This run mustn't build
  // on that file, or report it as stored, until it is.
  store.folder.sync_all(["", Series.segments.name, Series.fixes.name])
  store
}

// Ends a change, and lets other commands in. Even one that added nothing leaves a receipt for every
// file, since it may be repeating a change that was cut short.
pub fn Store.finish_change(take self) {
  require @lock is not none

  @contents.files.save_if_missing(@folder)
}

fn load(take folder: io.Folder, take lock: io.Lock?) -> Store {
  if not layout.has_store(folder) { fail Refusal.not_a_store }

  Store { contents: Contents.read(folder), folder, lock }
}

// Checks every byte, and returns how many readings there are.
pub fn Store.verify(self) -> Int { @contents.verify(@folder) }

pub fn Store.review(self) -> Review {
  @contents.journal.review(Odometer(@contents.segments.map(stored => stored.segment.last)))
}

// Adds whatever is new in an entry to the journal.
pub fn Store.record(edit self, entry: Entry) {
  require @lock is not none

  part = @contents.journal.new_part(entry) else return
  @add_file(:fixes, part)
}

// Saves the next file of a series, and reads it back as any later command would.
fn Store.add_file<T: Bytes<Anywhere>>(edit self, series: Series, head: T, body: [u8] = []) {
  sealed.save(@folder, series.file(series.count_in(@contents.files) + 1), head, body)
  @contents.catch_up(@folder, series)
}

// This needs only the segments' index, and reads no readings.
pub fn Store.dives(self, counting: Counting) -> List<Dive> {
  var finder = Finder(@contents.journal.rate.ticks_per_second)
  for Stored { segment, .. } in @contents.segments {
    finder.add_segment(segment.first, segment.last, segment.dives)
  }

  counting.apply(finder.dives, @contents.journal.rate.ticks_per_second)
}

pub fn Store.dive_at(self, stamp: Stamp, counting: Counting) -> Dive {
  @dives(counting).first_where(dive => dive.has(stamp)) else fail Refusal.no_dive(stamp)
}

pub fn Store.readings_in(self, stored: Stored) -> List<Reading> { stored.read(@folder) }

pub fn Store.search(
  self,
  period: Period,
  counting: Counting,
  timeline: Timeline,
) -> List<PlacedDive> {
  search.dives_in(period, @dives(counting), timeline)
}

// Unlike a plain search, this reads some of the blocks.
pub fn Store.search_with_intervals(
  self,
  period: Period,
  counting: Counting,
  timeline: Timeline,
) -> List<DiveWithInterval> {
  all = @dives(counting)
  found = search.dives_in(period, all, timeline)
  surface.with_intervals(found, all, shallows.gather(@folder, @contents.segments), timeline)
}

// Seals the readings that the store doesn't have yet, and returns how many those were. A logger's
// downloads often overlap, so the rest are only compared. The readings have to be in order.
pub fn Store.seal(edit self, readings: [Reading]) -> Int {
  require @lock is not none

  var index = SegmentIndex { segments: [] }, body = List<u8>(), added = 0
  for run in readings.chunks_by(reading => (reading.stamp.power_on, @slot_of(reading.stamp))) {
    if @slot_of(run[0].stamp) is :inside(position) {
      saved = @readings_in(@contents.segments[position])
      unsealed = new_in(run, saved)
      if unsealed.is_empty() { continue }

      check_ticks(unsealed, @contents.journal.rate.ticks_per_second)
      index.replaces.push(@contents.segments[position].id())
      @pack(merge(saved, unsealed), edit index, edit body)
      added += unsealed.size
    } else {
      check_ticks(run, @contents.journal.rate.ticks_per_second)
      @pack(run, edit index, edit body)
      added += run.size
    }
  }

  if added == 0 { return 0 }

  // This fails if the store would have too many ticks to be read again.
  ends = @contents.segments.map(stored => stored.segment.last)
    + index.segments.map(segment => segment.last)
  _ = Odometer(ends.sorted_by(stamp => stamp.order()))

  @add_file(:segments, index, body)
  added
}

// Adds readings from one power-on to the index and the body of a new file.
fn Store.pack(self, readings: [Reading], edit index: SegmentIndex, edit body: List<u8>) {
  for part in readings.chunks(segments.max_readings) {
    (segment, block) = segments.pack(part, @contents.journal.rate.ticks_per_second)
    index.segments.push(segment)
    body.append(block)
  }
}

// Where a stamp falls among the segments, by their positions.
type Slot = before(Size) | inside(Size)

fn Store.slot_of(self, stamp: Stamp) -> Slot {
  position = @contents.segments.partition_point(stored => stored.segment.last.is_before(stamp))
  is_inside =
    @contents.segments.get(position) is some(stored) and stored.segment.overlaps(stamp, stamp)
  if is_inside { :inside(position) } else { :before(position) }
}
