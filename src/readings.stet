// Samples from the depth sensor, and the rules for adding a download's to those that are sealed.
import ./rates { TicksPerSecond }
import ./stamps { Stamp }

pub type Meters = Decimal(3)

// No sea is deeper than this. A sensor at the surface may read below zero.
pub type Depth = Meters where -11_000 <= it <= 11_000

pub data Reading { stamp: Stamp, depth: Depth }

// A tick that's later than this is taken for one that was garbled as the battery died.
pub const max_days = 3650

pub data WildTick { stamp: Stamp }

// This is only for readings that are new, since an older store may hold any tick.
pub fn check_ticks(unsealed: [Reading], ticks_per_second: TicksPerSecond) {
  last_allowed = max_days * 24 * 60 * 60 * ticks_per_second
  if unsealed.first_where(reading => reading.stamp.tick > last_allowed) is some(wild) {
    fail WildTick { stamp: wild.stamp }
  }
}

// A download gives a sealed reading another depth.
pub data ChangedDepth { stamp: Stamp }

// The readings of a download that aren't among those that are saved, which have to be in order.
pub fn new_in(download: [Reading], saved: [Reading]) -> List<Reading> {
  claim if are_in_order(saved) {
    fails == download.any(given => saved.any(had => had.stamp == given.stamp and had != given))
  }

  claim if succeeds and are_in_order(saved) {
    result == download.filter(given => not saved.has(given))
  }

  var unsealed = List<Reading>()
  for reading in download {
    next = saved.get(saved.partition_point(other => other.stamp.is_before(reading.stamp)))
    if next is some(found) and found.stamp == reading.stamp {
      if found.depth != reading.depth { fail ChangedDepth { stamp: reading.stamp } }
    } else {
      unsealed.push(reading)
    }
  }

  unsealed
}

// Both lots of readings, in the logger's order.
pub fn merge(saved: [Reading], unsealed: [Reading]) -> List<Reading> {
  claim is_permutation(result, saved + unsealed)
  claim every j in 0..result.size {
    every i in 0..j { not result[j].stamp.is_before(result[i].stamp) }
  }

  (saved + unsealed).sorted_by(reading => reading.stamp.order())
}

spec fn are_in_order(readings: [Reading]) -> Bool {
  every j in 0..readings.size {
    every i in 0..j { readings[i].stamp.is_before(readings[j].stamp) }
  }
}
