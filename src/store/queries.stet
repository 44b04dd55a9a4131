// What a store can be asked. None of this changes it.
part of store

import ../counting { Counting }
import ../dives { Dive, Finder }
import ../search { Period, PlacedDive }
import ../shallows
import ../surface { DiveWithInterval }
import ../timeline { Timeline }

pub fn Store.review(self) -> Review {
  @contents.journal.review(Odometer(@contents.segments.map(stored => stored.segment.last)))
}

// This needs only the segments' index, and reads no readings.
pub fn Store.dives(self, counting: Counting) -> List<Dive> {
  var finder = Finder(@ticks_per_second())
  for Stored { segment, .. } in @contents.segments {
    finder.add_segment(segment.first, segment.last, segment.dives)
  }

  counting.apply(finder.dives, @ticks_per_second())
}

pub fn Store.dive_at(self, stamp: Stamp, counting: Counting) -> Dive {
  @dives(counting).first_where(dive => dive.has(stamp)) else fail Refusal.no_dive(stamp)
}

pub fn Store.search(
  self,
  period: Period,
  counting: Counting,
  timeline: Timeline,
) -> List<PlacedDive> {
  search.dives_in(period, @dives(counting), timeline)
}

// Unlike a plain search, this reads some of the blocks.
pub fn Store.search_with_intervals(
  self,
  period: Period,
  counting: Counting,
  timeline: Timeline,
) -> List<DiveWithInterval> {
  all = @dives(counting)
  found = search.dives_in(period, all, timeline)
  surface.with_intervals(found, all, shallows.gather(@folder, @contents.segments), timeline)
}

// Passes on the readings of one dive, or else all of them, in the logger's order.
pub fn Store.each_reading(self, dive: Dive?, handle: fn(Reading) fails io.Error) {
  for stored in @contents.segments {
    if dive is some(wanted) and not stored.segment.overlaps(wanted.first, wanted.last) { continue }

    for reading in stored.read(@folder) {
      if dive is some(wanted) and not wanted.has(reading.stamp) { continue }
      handle(reading)
    }
  }
}

// Checks every byte, and returns how many readings there are.
pub fn Store.verify(self) -> Int { @contents.verify(@folder) }
