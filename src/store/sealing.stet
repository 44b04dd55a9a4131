// Adds a download's readings to a store, as one file of segments.
part of store

import ../segments

// Seals the readings that the store doesn't have yet, and returns how many those were. A logger's
// downloads often overlap, so the rest are only compared. The readings have to be in order.
pub fn Store.seal(edit self, readings: [Reading]) -> Int {
  require @lock is not none

  var index = SegmentIndex { segments: [] }, body = List<u8>(), added = 0
  for run in readings.chunks_by(reading => (reading.stamp.power_on, @slot_of(reading.stamp))) {
    if @slot_of(run[0].stamp) is :inside(position) {
      saved = @contents.segments[position].read(@folder)
      unsealed = new_in(run, saved)
      if unsealed.is_empty() { continue }

      check_ticks(unsealed, @ticks_per_second())
      index.replaces.push(@contents.segments[position].id())
      @pack(merge(saved, unsealed), edit index, edit body)
      added += unsealed.size
    } else {
      check_ticks(run, @ticks_per_second())
      @pack(run, edit index, edit body)
      added += run.size
    }
  }

  if added == 0 { return 0 }

  // This fails if the store would have too many ticks to be read again.
  ends = @contents.segments.map(stored => stored.segment.last)
    + index.segments.map(segment => segment.last)
  _ = Odometer(ends.sorted_by(stamp => stamp.order()))

  sealed.save(@folder, @next_file(:segments), index, body)
  @contents.catch_up(@folder, :segments)
  added
}

// Adds readings from one power-on to the index and the body of a new file.
fn Store.pack(self, readings: [Reading], edit index: SegmentIndex, edit body: List<u8>) {
  for part in readings.chunks(segments.max_readings) {
    (segment, block) = segments.pack(part, @ticks_per_second())
    index.segments.push(segment)
    body.append(block)
  }
}

// Where a stamp falls among the segments, by their positions.
type Slot = before(Size) | inside(Size)

fn Store.slot_of(self, stamp: Stamp) -> Slot {
  position = @contents.segments.partition_point(stored => stored.segment.last.is_before(stamp))
  is_inside =
    @contents.segments.get(position) is some(stored) and stored.segment.overlaps(stamp, stamp)
  if is_inside { :inside(position) } else { :before(position) }
}
