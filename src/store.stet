// Makes, opens, queries and changes a store. layout.stet says what its files are.
import io
import ./counting { Counting }
import ./dives { Dive, Finder }
import ./journal { Entry, Journal, Review }
import ./layout { SegmentId, SegmentIndex, Series, Stored }
import ./odometer { Odometer }
import ./rates { Rate }
import ./readings { Reading, check_ticks, merge, new_in }
import ./receipts { Receipt }
import ./sealed
import ./search { Period, PlacedDive }
import ./segments
import ./shallows
import ./stamps { Stamp }
import ./surface { DiveWithInterval }
import ./timeline { Timeline }

pub type Refusal = not_a_store | already_made(Rate) | no_dive(Stamp)

pub type Store {
  folder: io.Folder,
  lock: io.Lock?,  // A store has to hold this to be changed.
  segment_files: Size = 0,
  fix_files: Size = 0,
  pub readonly journal: Journal,
  pub readonly segments: List<Stored> = [],  // These are in the logger's order, and don't overlap.
  pub readonly replaced: List<Stored> = [],  // No answer needs these, but `verify` checks them.
}

// Making the same store again succeeds, so that a run that was cut short can be repeated.
pub fn create(dir: Path, rate: Rate) {
  folder = io.Folder.open_or_create(dir)
  _lock = folder.lock()
  if layout.has_store(folder) {
    in_force = rate_in_force(folder)
    if in_force != rate { fail Refusal.already_made(in_force) }
    folder.sync()
  } else {
    for series in Series.all { folder.make_folders(series.name) }
    sealed.save(folder, layout.logger_file, rate)
  }

  Receipt { segment_files: 0, fix_files: 0 }.save_if_missing(folder)
}

fn rate_in_force(folder: io.Folder) -> Rate {
  var journal = Journal(layout.read_rate(folder))
  fix_files = replay(folder, edit journal, 0)
  if receipts.newest(folder) is some(receipt) {
    check_none_lost(:fixes, fix_files, receipt.fix_files)
  }

  journal.rate
}

// Files never change, so a reader only needs the lock while it sees which there are.
pub fn Store.open(dir: Path) -> Store {
  folder = io.Folder.open_to_read(dir)
  _lock = folder.lock(shared: true)
  load(folder, none)
}

// Other commands wait until the store is dropped.
pub fn Store.open_to_change(dir: Path) -> Store {
  folder = io.Folder.open_to_edit(dir)
  lock = folder.lock()
  store = load(folder, lock)

  // A run that was killed may have left a file whose name isn't durable yet. This run mustn't build
  // on that file, or report it as stored, until it is.
  store.folder.sync_all(["", Series.segments.name, Series.fixes.name])
  store
}

// Ends a change, and lets other commands in. Even one that added nothing leaves a receipt for every
// file, since it may be repeating a change that was cut short.
pub fn Store.finish_change(take self) {
  require @lock is not none

  Receipt { segment_files: @segment_files, fix_files: @fix_files }.save_if_missing(@folder)
}

fn load(take folder: io.Folder, take lock: io.Lock?) -> Store {
  if not layout.has_store(folder) { fail Refusal.not_a_store }

  rate = layout.read_rate(folder)
  var store = Store { folder, lock, journal: Journal(rate) }
  store.load_segments()
  store.load_journal()
  if receipts.newest(store.folder) is some(receipt) {
    check_none_lost(:segments, store.segment_files, receipt.segment_files)
    check_none_lost(:fixes, store.fix_files, receipt.fix_files)
  }

  store
}

fn check_none_lost(series: Series, found: Size, counted: Size) {
  if found < counted { fail sealed.damaged(series.file(found + 1), :missing) }
}

pub fn Store.check_receipts(self) { receipts.check_all(@folder) }

fn Store.load_segments(edit self) {
  last_number = sealed.last_number(@folder, Series.segments.name)
  var replacing_files = Map<SegmentId, Text>()
  for file_number in @segment_files + 1..=last_number {
    (found, replaces) = layout.read_index(@folder, file_number)
    for id in replaces { replacing_files[id] = Series.segments.file(file_number) }
    @segments.append(found)
  }

  @segment_files = last_number
  if not replacing_files.is_empty() { @retire(replacing_files) }
  @segments.sort_by(stored => stored.segment.first.order())
  for index in 1..@segments.size {
    if not @segments[index - 1].segment.last.is_before(@segments[index].segment.first) {
      fail sealed.damaged(@segments[index].file(), :conflict)
    }
  }
}

// Takes the segments that have been replaced out of use. Each has to be in the store.
fn Store.retire(edit self, take replacing_files: Map<SegmentId, Text>) {
  var in_use = List<Stored>()
  for stored in replace(edit @segments, []) {
    if replacing_files.swap_remove(stored.id()) is none {
      in_use.push(stored)
    } else {
      @replaced.push(stored)
    }
  }

  @segments = in_use
  if replacing_files.values().first() is some(name) { fail sealed.damaged(name, :conflict) }
}

fn Store.load_journal(edit self) { @fix_files = replay(@folder, edit @journal, @fix_files) }

// Applies the entries after the first `applied`, and returns how many there are in all.
fn replay(folder: io.Folder, edit journal: Journal, applied: Size) -> Size {
  last_number = sealed.last_number(folder, Series.fixes.name)
  for file_number in applied + 1..=last_number {
    entry = layout.read_entry(folder, file_number)
    journal.apply(entry) catch _ {
      fail sealed.damaged(Series.fixes.file(file_number), :conflict)
    }
  }

  last_number
}

pub fn Store.review(self) -> Review {
  @journal.review(Odometer(@segments.map(stored => stored.segment.last)))
}

// Adds whatever is new in an entry to the journal.
pub fn Store.record(edit self, entry: Entry) {
  require @lock is not none

  part = @journal.new_part(entry) else return
  sealed.save(@folder, Series.fixes.file(@fix_files + 1), part)
  @load_journal()
}

// This needs only the segments' index, and reads no readings.
pub fn Store.dives(self, counting: Counting) -> List<Dive> {
  var finder = Finder(@journal.rate.ticks_per_second)
  for Stored { segment, .. } in @segments {
    finder.add_segment(segment.first, segment.last, segment.dives)
  }

  counting.apply(finder.dives, @journal.rate.ticks_per_second)
}

pub fn Store.dive_at(self, stamp: Stamp, counting: Counting) -> Dive {
  @dives(counting).first_where(dive => dive.has(stamp)) else fail Refusal.no_dive(stamp)
}

pub fn Store.readings_in(self, stored: Stored) -> List<Reading> { stored.read(@folder) }

pub fn Store.search(
  self,
  period: Period,
  counting: Counting,
  timeline: Timeline,
) -> List<PlacedDive> {
  search.dives_in(period, @dives(counting), timeline)
}

// Unlike a plain search, this reads some of the blocks.
pub fn Store.search_with_intervals(
  self,
  period: Period,
  counting: Counting,
  timeline: Timeline,
) -> List<DiveWithInterval> {
  all = @dives(counting)
  found = search.dives_in(period, all, timeline)
  surface.with_intervals(found, all, shallows.gather(@folder, @segments), timeline)
}

// Seals the readings that the store doesn't have yet, and returns how many those were. A logger's
// downloads often overlap, so the rest are only compared. The readings have to be in order.
pub fn Store.seal(edit self, readings: [Reading]) -> Int {
  require @lock is not none

  var index = SegmentIndex { segments: [] }, body = List<u8>(), added = 0
  for run in readings.chunks_by(reading => (reading.stamp.power_on, @slot_of(reading.stamp))) {
    if @slot_of(run[0].stamp) is :inside(position) {
      saved = @readings_in(@segments[position])
      unsealed = new_in(run, saved)
      if unsealed.is_empty() { continue }

      check_ticks(unsealed, @journal.rate.ticks_per_second)
      index.replaces.push(@segments[position].id())
      @pack(merge(saved, unsealed), edit index, edit body)
      added += unsealed.size
    } else {
      check_ticks(run, @journal.rate.ticks_per_second)
      @pack(run, edit index, edit body)
      added += run.size
    }
  }

  if added == 0 { return 0 }

  // This fails if the store would have too many ticks to be read again.
  ends = @segments.map(stored => stored.segment.last) + index.segments.map(segment => segment.last)
  _ = Odometer(ends.sorted_by(stamp => stamp.order()))

  sealed.save(@folder, Series.segments.file(@segment_files + 1), index, body)
  @load_segments()
  added
}

// Adds readings from one power-on to the index and the body of a new file.
fn Store.pack(self, readings: [Reading], edit index: SegmentIndex, edit body: List<u8>) {
  for part in readings.chunks(segments.max_readings) {
    (segment, block) = segments.pack(part, @journal.rate.ticks_per_second)
    index.segments.push(segment)
    body.append(block)
  }
}

// Where a stamp falls among the segments, by their positions.
type Slot = before(Size) | inside(Size)

fn Store.slot_of(self, stamp: Stamp) -> Slot {
  position = @segments.partition_point(stored => stored.segment.last.is_before(stamp))
  is_inside = @segments.get(position) is some(stored) and stored.segment.overlaps(stamp, stamp)
  if is_inside { :inside(position) } else { :before(position) }
}
